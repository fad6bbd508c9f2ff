// Reads agreements and records from JSON, and enters them in a Ledger. Names that aren't known are
// refused, since a misspelled "downgrades" would otherwise change what's paid without a word.
import json { Json }
import ./agreement { Agreement, Flaw }
import ./ledger { Delivery, LabResult, Ledger, Payment, Refusal }
import ./prices { PriceList }

type Record =
  | delivery(Delivery)
  | test(LabResult)
  | retest(LabResult)
  | payment(Payment)
  | prices(PriceList)

Record is Json { tag = :member("type") }

// Says what's wrong with the input, for the person who wrote it.
pub data Mistake { message: Text }

// Starts a ledger from a JSON list of agreements.
pub fn open_ledger(source: [u8]) -> Ledger {
  agreements = json.decode_strict<List<Agreement>>(source) catch e {
    fail Mistake { message: "{e}" }
  }

  var ledger = Ledger.new()
  for agreement in agreements {
    ledger.add_agreement(agreement) catch e {
      reason = match e {
        Refusal(refusal) => "{refusal.message}"
        Flaw(flaw) => "{flaw}"
      }

      fail Mistake { message: "{agreement.supplier}: {reason}" }
    }
  }

  ledger
}

// Enters one line of a journal, which is a JSON object or is blank.
pub fn enter(edit ledger: Ledger, line: [u8]) {
  if line.trim().is_empty() { return }
  record = json.decode_strict<Record>(line) catch e { fail Mistake { message: "{e}" } }
  apply(edit ledger, record) catch e {
    match e {
      Refusal(refusal) => fail Mistake { message: refusal.message }
      Flaw(flaw) => fail Mistake { message: "{flaw}" }
    }
  }
}

fn apply(edit ledger: Ledger, record: Record) {
  match record {
    :delivery(delivery) => _ = ledger.record_delivery(delivery)
    :test(result) => _ = ledger.record_test(result)
    :retest(result) => _ = ledger.record_retest(result)
    :payment(payment) => ledger.record_payment(payment)
    :prices(list) => _ = ledger.record_prices(list)
  }
}
