// The lab's fee, which a supplier pays for a test that its load fails.
import time { DayNumber }
import ./grades { Money }

pub type Fee = Money where 0 <= it <= 1_000_000

// The fee in an agreement, and the first day whose deliveries may pay it. With none, any may.
pub data AgreedFee { amount: Fee = 0, from: DayNumber? = none }

// The term that the claims use. It shares no code with the function that it judges.
pub spec fn fee_on(fee: AgreedFee, day: Int) -> Fee {
  if fee.from is some(from) and day < from { 0 } else { fee.amount }
}

// Returns what a load that's delivered on this day pays if it fails.
pub fn AgreedFee.for_delivery_on(self, day: DayNumber) -> Fee {
  claim result == fee_on(self, day)

  from = @from else return @amount
  if day >= from { @amount } else { 0 }
}
