// The blanks of a template, and what may fill each kind.
//
// A value is read one character at a time, by a `Scan`. That lets the same definition serve for
// checking a message and for comparing two templates, where there's no message to look at.

// A wording's fingerprint uses these positions, so add a new kind at the end.
pub type Kind = amount | date | code | text | digits | phone | time | name

// A blank's length counts characters, and is at most that of one whole SMS.
pub type Length = u8 where 1 <= it <= 160

pub data Blank { kind: Kind, min: Length, max: Length }
  where min <= max and (kind.own_lengths() is none or kind.own_lengths() == (min, max))

// The least and greatest length of a kind that's written without one.
pub fn Kind.own_lengths(self) -> (Length, Length)? {
  match self {
    :date => (10, 10)
    :phone => (10, 13)
    :time => (5, 5)
    :amount | :code | :text | :digits | :name => none
  }
}

// Whether a value obeys the blank's type and length.
pub spec fn Blank.allows(self, value: [Char]) -> Bool {
  @min <= value.size <= @max and @kind.start().is_completed_by(value)
}

// All that has to be remembered about the characters of a value that have been read.
pub type Scan =
  | amount(AmountScan)
  | date(DateScan)
  | code
  | text
  | digits
  | phone(PhoneScan)
  | time(TimeScan)
  | name(is_after_letter: Bool)

pub fn Kind.start(self) -> Scan {
  match self {
    :amount => :amount(:start)
    :date => :date(:start)
    :code => :code
    :text => :text
    :digits => :digits
    :phone => :phone(:start)
    :time => :time(:start)
    :name => :name(false)
  }
}

// Reads one more character, or returns none if it can't come next.
pub fn Scan.next(self, c: Char) -> Scan? {
  match self {
    :amount(amount) => :amount(try amount.next(c))
    :date(date) => :date(try date.next(c))
    :code => if c is '0'..='9' | 'A'..='Z' | 'a'..='z' { :code } else { none }
    // Free text can't start a line of its own, or reverse the fixed text that follows it.
    :text => if c.is_unsafe_to_print() { none } else { :text }
    :digits => if c is '0'..='9' { :digits } else { none }
    :phone(phone) => :phone(try phone.next(c))
    :time(time) => :time(try time.next(c))
    :name(_) if is_name_letter(c) => :name(true)
    :name(is_after_letter) => if is_after_letter and joins_words(c) { :name(false) } else { none }
  }
}

// Whether a value may end here.
pub fn Scan.is_complete(self) -> Bool {
  match self {
    :amount(amount) => amount.is_complete()
    :date(date) => date is :done
    :code | :text | :digits => true
    :phone(phone) => phone is :digits(0)
    :time(time) => time is :done
    :name(is_after_letter) => is_after_letter
  }
}

pub spec fn Scan.is_completed_by(self, rest: [Char]) -> Bool {
  decreases rest.size

  if rest.is_empty() { return @is_complete() }
  @next(rest[0]) is some(next) and next.is_completed_by(rest[1..])
}

// No word can be passed off as a number, a date or a time, no link or sentence as a code, no link
// or number as a name, and no new line as free text.
pub proof fn values_keep_to_their_alphabet(scan: Scan, value: [Char]) {
  require scan.is_completed_by(value)
  claim every c in value {
    match scan {
      :amount(_) => c is '0'..='9' | ',' | '.'
      :date(_) => c is '0'..='9' | '/'
      :code => c is '0'..='9' | 'A'..='Z' | 'a'..='z'
      :text => not c.is_unsafe_to_print()
      :digits => c is '0'..='9'
      :phone(_) => c is '0'..='9' | '+'
      :time(_) => c is '0'..='9' | ':'
      :name(_) =>
        c is 'A'..='Z' | 'a'..='z' | 'À'..='Ö' | 'Ø'..='ö' | 'ø'..='ſ' | ' ' | '-' | '\'' | '’'
    }
  }

  decreases value.size

  if not value.is_empty() and scan.next(value[0]) is some(next) {
    values_keep_to_their_alphabet(next, value[1..])
  }
}

// ## Names, such as Wanjikũ Ng'ang'a or Mary-Anne O’Brien

pub fn is_name_letter(c: Char) -> Bool {
  c is 'A'..='Z' | 'a'..='z' | '\u{c0}'..='\u{17f}' and c is not '×' | '÷'
}

fn joins_words(c: Char) -> Bool { c is ' ' | '-' | '\'' | '’' }

// ## Amounts, such as 0.50, 1500 or 1,500.75
// An amount has no leading zeros, so it can't be a phone number such as 0712345678.

type Count = u8 where it <= 3

pub type AmountScan =
  | start
  | zero
  | first_group(digits: Count)
  | ungrouped  // over three digits, so it's too late for a comma
  | group(digits: Count)
  | cents(digits: Count)

fn AmountScan.next(self, c: Char) -> AmountScan? {
  match (self, c) {
    (:start, '0') => :zero
    (:start, '1'..='9') => :first_group(1)
    (:first_group(n), '0'..='9') => if n < 3 { :first_group(n + 1) } else { :ungrouped }
    (:ungrouped, '0'..='9') => :ungrouped
    (:first_group(_) | :group(3), ',') => :group(0)
    (:group(n), '0'..='9') if n < 3 => :group(n + 1)
    (:zero | :first_group(_) | :ungrouped | :group(3), '.') => :cents(0)
    (:cents(n), '0'..='9') if n < 2 => :cents(n + 1)
    else => none
  }
}

fn AmountScan.is_complete(self) -> Bool {
  self is :zero | :first_group(_) | :ungrouped | :group(3) | :cents(1 | 2)
}

// ## Dates, as DD/MM/YYYY, on a day that exists from 1900 to 2099

type Digit = u8 where it <= 9
type Day = u8 where 1 <= it <= 31
type YearSoFar = u8 where it <= 209

// Each case is named for what comes next.
pub type DateScan =
  | start
  | day_units(tens: Digit)
  | first_slash(Day)
  | month_tens(Day)
  | month_units(Day, tens: Digit)
  | second_slash(is_leap_day: Bool)
  | year(is_leap_day: Bool, so_far: YearSoFar)
  | done

fn DateScan.next(self, c: Char) -> DateScan? {
  match (self, c) {
    (:first_slash(day), '/') => :month_tens(day)
    (:second_slash(is_leap_day), '/') => :year(is_leap_day, 0)
    (_, '0'..='9') => @next_digit(u8(Int(c) - Int('0')))
    else => none
  }
}

fn DateScan.next_digit(self, digit: Digit) -> DateScan? {
  match self {
    :start => :day_units(digit)
    :day_units(tens) => :first_slash(try Day.of(tens * 10 + digit))
    :month_tens(day) if digit <= 1 => :month_units(day, digit)
    :month_units(day, tens) => {
      month = tens * 10 + digit
      if day <= most_days_in(month) { :second_slash(month == 2 and day == 29) } else { none }
    }
    :year(is_leap_day, so_far) => {
      year = Int(so_far) * 10 + digit
      match year {
        1 | 2 | 19 | 20 | 190..=209 => :year(is_leap_day, u8(year))
        1900..=2099 if not is_leap_day or (year % 4 == 0 and year != 1900) => :done
        else => none
      }
    }
    else => none
  }
}

table most_days_in(month: Int) -> Int {
  2                                 => 29
  4 or 6 or 9 or 11                 => 30
  1 or 3 or 5 or 7 or 8 or 10 or 12 => 31
  else                              => 0
}

// ## Phones, such as 0712345678, 254112345678 or +254712345678

type DigitsLeft = u8 where it <= 8

// Each case is named for what comes next.
pub type PhoneScan = start | two | five | four | seven_or_one | digits(DigitsLeft)

fn PhoneScan.next(self, c: Char) -> PhoneScan? {
  match (self, c) {
    (:start, '+') => :two
    (:start | :two, '2') => :five
    (:five, '5') => :four
    (:start, '0') | (:four, '4') => :seven_or_one
    (:seven_or_one, '7' | '1') => :digits(8)
    (:digits(left), '0'..='9') if left > 0 => :digits(left - 1)
    else => none
  }
}

// ## Times, as HH:MM, from 00:00 to 23:59

// Each case is named for what comes next.
pub type TimeScan =
  | start
  | hour_units(is_twenties: Bool)
  | colon
  | minute_tens
  | minute_units
  | done

fn TimeScan.next(self, c: Char) -> TimeScan? {
  match (self, c) {
    (:start, '0'..='2') => :hour_units(c == '2')
    (:hour_units(false), '0'..='9') | (:hour_units(true), '0'..='3') => :colon
    (:colon, ':') => :minute_tens
    (:minute_tens, '0'..='5') => :minute_units
    (:minute_units, '0'..='9') => :done
    else => none
  }
}
