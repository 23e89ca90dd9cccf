// The dated layers, and the ages that follow from them.
import ./quantities { Depth, depth_text, is_depth_in, parse_depth }
import ./sheet { Mistake, Row }

// Years before some fixed time, usually 1950, so the top of a core may have a negative age.
pub type Age = Int where -1_000_000_000 <= it <= 1_000_000_000

pub data Date { label: Text, depth: Depth, age: Age }

// `rejected` has the dates that the lab set aside. They're drawn, but give no ages.
pub type Dating {
  pub readonly used: List<Date>,
  pub readonly rejected: List<Date>,
  pub readonly outcome: Outcome,
}
  // The dates that are used either give the ages, or really do run backward and are flagged.
  claim goes_down(@used) and match @outcome {
    :in_order(model) => model.dates == @used
    :reversed(reversals) => runs_backward(@used) and not reversals.is_empty()
  }

  // Every pair that's flagged runs backward, and no date that does so goes unflagged.
  claim if @outcome is :reversed(reversals) {
    are_real(reversals, @used) and are_complete(reversals, @used)
  }

pub type Outcome = in_order(AgeModel) | reversed(List<Reversal>)

// `lower` is deeper than `upper`, and yet younger.
pub data Reversal { upper: Date, lower: Date }

// Every age that the program draws or prints comes from one of these.
pub type AgeModel { pub readonly dates: List<Date> }
  claim @dates.size >= 2
  claim goes_down(@dates) and not runs_backward(@dates)

spec fn goes_down(dates: [Date]) -> Bool {
  every j in 0..dates.size {
    every i in 0..j { dates[i].depth < dates[j].depth }
  }
}

spec fn runs_backward(dates: [Date]) -> Bool {
  any j in 0..dates.size {
    any i in 0..j { dates[j].age < dates[i].age }
  }
}

// Whether each reversal names two of these dates, of which the deeper really is the younger.
spec fn are_real(reversals: [Reversal], dates: [Date]) -> Bool {
  every pair in reversals {
    dates.has(pair.upper)
      and dates.has(pair.lower)
      and pair.lower.depth > pair.upper.depth
      and pair.lower.age < pair.upper.age
  }
}

// Whether both dates are named wherever one is younger than another above it. Either could be
// wrong.
spec fn are_complete(reversals: [Reversal], dates: [Date]) -> Bool {
  every date in dates {
    every other in dates {
      if date.depth > other.depth and date.age < other.age {
        (any pair in reversals { pair.lower == date })
          and any pair in reversals { pair.upper == other or pair.lower == other }
      }
    }
  }
}

pub fn dates_in(reversals: [Reversal]) -> Set<Date> {
  claim every date in result {
    any pair in reversals { pair.upper == date or pair.lower == date }
  }

  Set.of(reversals.map(pair => pair.upper) + reversals.map(pair => pair.lower))
}

// Pairs each date that's younger than one above it with the oldest of those.
fn find_too_young(dates: [Date]) -> List<Reversal> {
  proved require goes_down(dates)
  claim result.is_empty() == not runs_backward(dates)
  claim are_real(result, dates)
  claim every date in dates {
    every other in dates {
      if date.depth > other.depth and date.age < other.age {
        any pair in result { pair.lower == date }
      }
    }
  }

  var reversals = List<Reversal>(), oldest = 0
  for at, date in dates {
    invariant every i in 0..at { dates[i].age <= dates[oldest].age }
    invariant oldest <= at

    if date.age < dates[oldest].age {
      reversals.push(Reversal { upper: dates[oldest], lower: date })
    } else {
      oldest = at
    }
  }

  reversals
}

// Pairs each date that's older than one below it with the youngest of those.
fn find_too_old(dates: [Date]) -> List<Reversal> {
  proved require goes_down(dates)
  claim are_real(result, dates)
  claim every date in dates {
    every other in dates {
      if date.depth < other.depth and date.age > other.age {
        any pair in result { pair.upper == date }
      }
    }
  }

  var reversals = List<Reversal>(), youngest = dates.size - 1
  for at, date in reverse dates {
    invariant every i in at..dates.size { dates[i].age >= dates[youngest].age }

    if date.age > dates[youngest].age {
      reversals.push(Reversal { upper: date, lower: dates[youngest] })
    } else {
      youngest = at
    }
  }

  reversals
}

// Names every date that's in a backward pair. Listing all such pairs would take quadratic space.
fn find_reversals(dates: [Date]) -> List<Reversal> {
  proved require goes_down(dates)
  claim result.is_empty() == not runs_backward(dates)
  claim are_real(result, dates)
  claim are_complete(result, dates)

  too_young = find_too_young(dates)
  named = dates_in(too_young)
  too_old = find_too_old(dates)
  reversals = too_young + too_old.filter(pair => not named.has(pair.upper))
  prove every old_pair in too_old {
    any pair in reversals { pair.upper == old_pair.upper or pair.lower == old_pair.upper }
  }

  reversals
}

fn assess(dates: [Date]) -> Outcome {
  proved require dates.size >= 2 and goes_down(dates)

  reversals = find_reversals(dates)
  if reversals.is_empty() { :in_order(AgeModel { dates }) } else { :reversed(reversals) }
}

fn parse_age(row: Row, cell: Str) -> Age {
  if cell.to_int() is some(number) and Age.of(number) is some(age) { return age }
  fail row.mistake("\"{cell}\" isn't an age: expected whole years, up to a billion")
}

const layout = sheet.Layout {
  columns: ["label", "depth", "age"],
  complaint: "expected the columns label, depth and age",
}

// Columns after the first three are ignored.
pub fn parse(text: Str) -> List<Date> {
  // Each row gives one date, with exactly the numbers that are written there.
  claim if succeeds and sheet.parse(text, layout) returns source {
    result.size == source.rows.size and every i, row in source.rows {
      row.cells.size >= 3
        and result[i].label == row.cells[0]
        and is_depth_in(result[i].depth, row.cells[1], source.separator)
        and row.cells[2].to_int() == result[i].age
    }
  }

  sheet.Sheet { rows, separator, .. } = sheet.parse(text, layout)
  var dates = List<Date>(), labels = Set<Text>()
  for row in rows {
    label = row.cells[0]
    if label.is_empty() { fail row.mistake("the date has no label") }
    if not labels.add(label) { fail row.mistake("{label} is listed twice") }
    dates.push(Date {
      label,
      depth: parse_depth(row, row.cells[1], separator),
      age: parse_age(row, row.cells[2]),
    })
  }

  dates
}

spec fn share_a_depth(dates: [Date]) -> Bool {
  any j in 0..dates.size {
    any i in 0..j { dates[i].depth == dates[j].depth }
  }
}

pub fn Dating.new(dates: [Date], rejected_labels: [Text]) -> Dating {
  // Dates are refused for these three reasons alone, and so never for their ages.
  spec kept = dates.filter(date => not rejected_labels.has(date.label))
  claim fails
    == (kept.size < 2 or share_a_depth(kept) or any label in rejected_labels {
      every date in dates { date.label != label }
    })

  // Only the lab can leave a date out.
  claim if succeeds {
    every date in dates { result.used.has(date) == not rejected_labels.has(date.label) }
  }

  // No date is made up, and those that are left out are kept to be drawn.
  claim if succeeds {
    every date in result.used { dates.has(date) }
  }

  claim if succeeds {
    result.rejected == dates.filter(date => rejected_labels.has(date.label))
  }

  for label in rejected_labels {
    if not dates.any(date => date.label == label) {
      fail Mistake { message: "there's no date \"{label}\" to reject" }
    }
  }

  used = dates.filter(date => not rejected_labels.has(date.label)).sorted_by(date => date.depth)
  if used.size < 2 {
    fail Mistake { message: "an age axis needs at least two dates" }
  }

  for at in 1..used.size {
    (upper, lower) = (used[at - 1], used[at])
    if upper.depth >= lower.depth {
      depth = depth_text(upper.depth)
      fail Mistake {
        message: "{upper.label} and {lower.label} are both at {depth} cm, so combine them or reject one",
      }
    }
  }

  Dating {
    used,
    rejected: dates.filter(date => rejected_labels.has(date.label)),
    outcome: assess(used),
  }
}

fn Date.describe(self) -> Text { "{@label} (age {@age} at {depth_text(@depth)} cm)" }

pub fn Reversal.describe(self) -> Text {
  "{@lower.describe()} is younger than {@upper.describe()} above it"
}

// Whether `age` is within half a year of the straight line from `upper` to `lower`.
spec fn is_on_line(age: Int, depth: Depth, upper: Date, lower: Date) -> Bool {
  span = lower.depth.units - upper.depth.units
  error = (age - upper.age) * span - (lower.age - upper.age) * (depth.units - upper.depth.units)
  -span <= 2 * error <= span
}

// Interpolates between the dates above and below, to the nearest year. There's no extrapolation.
pub fn AgeModel.age_at(self, depth: Depth) -> Int? {
  claim (result is none) == (depth < @dates[0].depth or depth > @dates[@dates.size - 1].depth)

  // Nothing is made younger than a date above it, or older than one below it.
  claim if result is some(age) {
    every date in @dates {
      (if date.depth <= depth { date.age <= age }) and (if date.depth >= depth { date.age >= age })
    }
  }

  claim if result is some(age) {
    every i in 1..@dates.size {
      if @dates[i - 1].depth < depth < @dates[i].depth {
        is_on_line(age, depth, @dates[i - 1], @dates[i])
      }
    }
  }

  if depth < @dates[0].depth { return none }
  at = try @dates.find_where(date => date.depth >= depth)
  lower = @dates[at]
  if lower.depth == depth { return lower.age }

  upper = @dates[at - 1]
  years = (lower.age - upper.age).mul_div(
    (depth - upper.depth).units,
    (lower.depth - upper.depth).units,
    :half_up,
  ) else panic("a part of the years between two dates fits in an Int")
  upper.age + years
}

// Returns the shallowest depth of this age, or none if the dates don't reach it.
pub fn AgeModel.depth_at(self, age: Int) -> F64? {
  if age < @dates[0].age { return none }
  at = try @dates.find_where(date => date.age >= age)
  lower = @dates[at]
  if lower.age == age { return F64(lower.depth) }

  upper = @dates[at - 1]
  fraction = F64(age - upper.age) / F64(lower.age - upper.age)
  F64(upper.depth) + fraction * F64(lower.depth - upper.depth)
}

pub fn Dating.age_model(self) -> AgeModel? {
  claim (result is none) == runs_backward(@used)
  claim if result is some(found) { found.dates == @used }

  if @outcome is :in_order(model) { model } else { none }
}
