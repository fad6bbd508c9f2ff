// Reprices a paper mill's wastepaper loads after failed spot checks. This is all that a caller
// imports. Start with a Ledger, whose calls are in src/ledger.stet.
pub module

import ./src/agreement
import ./src/fees
import ./src/grades
import ./src/journal
import ./src/ledger
import ./src/loads
import ./src/prices
import ./src/testing

pub type Ledger = ledger.Ledger

// What's agreed with a supplier.
pub type Agreement = agreement.Agreement
pub type Grade = agreement.Grade
pub type Downgrade = agreement.Downgrade
pub type Measure = grades.Measure
pub type Plan = testing.Plan
pub type Level = testing.Level

// The records that a ledger takes.
pub type Delivery = ledger.Delivery
pub type LabResult = ledger.LabResult
pub type Reading = grades.Reading
pub type Payment = ledger.Payment
pub type PriceList = prices.PriceList
pub type GradePrice = prices.GradePrice

// What it gives back.
pub type Note = ledger.Note
pub type NoteKind = ledger.NoteKind
pub type LoadStatement = ledger.LoadStatement
pub type SupplierStatement = ledger.SupplierStatement
pub type PriceStatement = ledger.PriceStatement
pub type Status = loads.Status
pub type Valuation = grades.Valuation

// Why it refuses something.
pub type Refusal = ledger.Refusal
pub type Flaw = agreement.Flaw
pub type Mistake = journal.Mistake

// Names and quantities.
pub type Name = agreement.Name
pub type Count = testing.Count
pub type Money = grades.Money
pub type PricePerTonne = grades.PricePerTonne
pub type Fee = fees.Fee
pub type Percentage = grades.Percentage
pub type Percent = grades.Percent
pub type Kilograms = grades.Kilograms
pub type ExactKilograms = grades.ExactKilograms

// Starts a ledger from a JSON list of agreements.
pub fn open_ledger(source: [u8]) -> Ledger fails Mistake { journal.open_ledger(source) }

// Enters one line of a journal, which is a JSON object or is blank.
pub fn enter(edit books: Ledger, line: [u8]) fails Mistake { journal.enter(edit books, line) }
