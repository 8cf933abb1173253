// Inputs that the tests of several topics use.
import ./small_series { Small }

pub type Digit = Int where 1 <= it <= 9

type Letter = u8 where 'a' <= it <= 'z'

pub type Letters = List<Letter> where 1 <= it.size <= 4

pub const staircase = "0 9 8 7 6 5 4 3 2 1 0 9\n"

pub const two_fees = "Date,Fee\n2026-01,1\n2026-02,2\n"

pub const bank_export = [
  `Date,Description,Paid out,Paid in,Balance`,
  `28/03/2026,"TESCO, LEEDS",42.10,,"1,157.90"`,
  `25/03/2026,SALARY,,900.00,"1,200.00"`,
  `01/03/2026,"THE ""OLD"" BOILER",250.00,,300.00`,
  `01/03/2026,RENT,700.00,,550.00`,
  `25/02/2026,SALARY,,900.00,"1,250.00"`,
  `02/02/2026,RENT,700.00,,350.00`,
  `Total,,"1,692.10","1,800.00",`,
]

pub type Request = house_at(Small) | house_back | usual | fewer | tickets

pub fn Request.words(self) -> Text {
  match self {
    :house_at(place) => "house {place}"
    :house_back => "house"
    :usual => "usual"
    :fewer => "fewer"
    :tickets => "tickets"
  }
}
