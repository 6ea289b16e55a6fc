// A plain model of the library, written from SPEC.md, README.md and NOTES.md. It shares no code
// with the server, and scenes/against_model.tests takes the same steps in both. Days count from the
// start of the scene, and lots, tests, loans and reset codes are known by their positions.
import random

pub type Person = ann | bo | head
pub type Crop = kale | leek
pub type Few = Int where 1 <= it <= 6
pub type UpToFew = Int where 0 <= it <= 6
pub type Span = Int where 1 <= it <= 12
pub type Age = Int where 0 <= it <= 12
pub type Tenths = Int where 1 <= it <= 10
pub type OutOfTen = Int where 0 <= it <= 11
pub type Record = enough | missing | short
pub type Harvest = today | day_of_loan | before_loan | tomorrow
pub data Growing { packets: UpToFew, harvest: Harvest, plants: Record, isolation: Record }

// `back` picks a lot, a test, a loan or a code by counting back from the newest.
pub type Step =
  | bring_in(crop: Crop, packets: Few, age: Age)
  | write_off(back: UpToFew, packets: Few)
  | sow(by: Person, back: UpToFew, sprouted: OutOfTen, days_ago: Age)
  | void(by: Person, back: UpToFew)
  | void_under_another_lot(back: UpToFew)
  | borrow(by: Person, crop: Crop, packets: Few)
  | release(to: Person, crop: Crop, packets: Few)
  | bring_back(back: UpToFew, growing: Growing)
  | bring_back_for_another(back: UpToFew)
  | count(by: Person, back: UpToFew, packets: UpToFew)
  | set_suspension(Person, suspended: Bool)
  | make_code(by: Person, to: Person)
  | reset(Person, back: UpToFew)
  | change_password(Person)
  | set_reserve(Crop, UpToFew)
  | set_viability(Crop, Span)
  | set_minimums(crop: Crop, plants: Few, meters: Few)
  | set_germination(crop: Crop, minimum: Tenths, retest_days: Span)
  | pass_days(Few)
  | restart

pub type Outcome =
  | done
  | lent(lot: Int)
  | tested(passed: Bool)
  | voided
  | awaiting_count
  | accepted
  | given_back
  | rejected(List<Text>)
  | refused(Int, Text)

pub data Standards {
  plants: Int = 20,
  meters: Int = 250,
  viable_days: Int = 10,
  reserve: Int = 3,
  min_tenths: Int = 7,
  retest_days: Int = 8,
}

// A germination test of ten seeds. `number` is its position among every lot's tests.
pub data Sowing { number: Int, day: Int, sprouted: Int, passed: Bool, voided_on: Int? = none }

pub data Lot {
  crop: Crop,
  harvested: Int,
  left: Int,
  written_off: Int = 0,
  parent: Int? = none,
  sowings: List<Sowing> = [],
}

pub data Loan {
  borrower: Person,
  lot: Int,
  packets: Int,
  day: Int,
  is_release: Bool,
  status: Text,
  harvested: Int? = none,
  was_counted: Bool = false,
}

pub data Code { member: Person, day: Int, has_ended: Bool = false }

pub data Model {
  standards: List<Standards> = [Standards {}, Standards {}],
  lots: List<Lot> = [],
  tested_lots: List<Int> = [],  // Each test's lot.
  loans: List<Loan> = [],
  suspended: List<Person> = [],
  codes: List<Code> = [],
  today: Int = 0,
}

pub fn pick(back: Int, size: Int) -> Int { size - 1 - back % size }

pub fn Model.standards_of(self, crop: Crop) -> Standards { @standards[Int(crop)] }

// The deciding one is the first that isn't void.
pub fn Lot.tests(self) -> List<Sowing> { @sowings.sorted_by(sowing => sowing.day).reversed() }

pub fn Model.expiry(self, lot: Lot) -> Int {
  standards = @standards_of(lot.crop)
  ordinary = lot.harvested + standards.viable_days
  tests = lot.tests()
  deciding = tests.first_where(sowing => sowing.voided_on is none) else return ordinary
  if deciding.passed {
    max(ordinary, deciding.day + standards.retest_days)
  } else {
    min(ordinary, deciding.day)
  }
}

pub fn Model.sprouts(self, lot: Lot, day: Int) -> Bool { day < @expiry(lot) }

pub fn Model.viable(self, crop: Crop, day: Int) -> Int {
  @lots.sum(lot => if lot.crop == crop and @sprouts(lot, day) { lot.left } else { 0 })
}

fn Model.first_day_below(self, crop: Crop, packets: Int) -> Int {
  var day = @today
  while @viable(crop, day) >= packets { day += 1 }
  day
}

pub fn Model.short_on(self, crop: Crop) -> Int? {
  reserve = @standards_of(crop).reserve
  if reserve == 0 { none } else { @first_day_below(crop, reserve) }
}

pub fn Model.lost_on(self, crop: Crop) -> Int { @first_day_below(crop, 1) }

// The crops are declared in the order of their names.
pub fn Model.grow_outs(self, days: Int) -> List<Crop> {
  Crop.all
    .filter(crop => @short_on(crop) is some(day) and day <= @today + days)
    .sorted_by(crop => (@short_on(crop) else panic("it's short"), @lost_on(crop)))
}

pub fn Model.loans_with(self, crop: Crop, status: Str) -> Int {
  @loans.count(loan => @lots[loan.lot].crop == crop and loan.status == status)
}

// How much of the reserve there would be on each of the next days, if nothing else happened.
fn Model.outlook(self, crop: Crop) -> List<Int> {
  standards = @standards_of(crop)
  List.filled_by(
    max(standards.viable_days, standards.retest_days),
    ahead => min(standards.reserve, @viable(crop, @today + ahead)),
  )
}

// Tries each lot, from the first to expire.
fn Model.lend(edit self, borrower: Person, crop: Crop, packets: Int, is_release: Bool) -> Outcome {
  outlook = @outlook(crop)
  for at in List.filled_by(@lots.size, at => at).sorted_by(at => @expiry(@lots[at])) {
    if @lots[at].crop != crop or not @sprouts(@lots[at], @today) or @lots[at].left < packets {
      continue
    }

    @lots[at].left -= packets
    if is_release or @outlook(crop) == outlook {
      @loans.push(Loan { borrower, lot: at, packets, day: @today, is_release, status: "out" })
      return :lent(at)
    }

    @lots[at].left += packets
  }

  left = @viable(crop, @today) - packets
  if left < 0 { return :refused(409, "not_enough_seed") }
  if not is_release and left < @standards_of(crop).reserve { return :refused(409, "reserve") }
  :refused(409, "no_single_lot")
}

pub fn Model.day_of(self, harvest: Harvest, loan: Loan) -> Int {
  match harvest {
    :today => @today
    :day_of_loan => loan.day
    :before_loan => loan.day - 1
    :tomorrow => @today + 1
  }
}

fn Model.bring_back(edit self, at: Int, growing: Growing) -> Outcome {
  loan = @loans[at]
  if loan.status != "out" { return :refused(409, "already_returned") }
  if growing.harvest is :before_loan | :tomorrow { return :refused(400, "bad_harvest_date") }

  var reasons = List<Text>()
  if growing.packets == 0 { reasons.push("no_seed") }
  if growing.plants is :missing { reasons.push("plants_not_recorded") }
  if growing.plants is :short { reasons.push("too_few_plants") }
  if growing.isolation is :missing { reasons.push("isolation_not_recorded") }
  if growing.isolation is :short { reasons.push("too_little_isolation") }
  if not reasons.is_empty() {
    @loans[at].status = "rejected"
    return :rejected(reasons)
  }

  @loans[at].status = "awaiting_count"
  @loans[at].harvested = @day_of(growing.harvest, loan)
  :awaiting_count
}

fn Model.count(edit self, by: Person, at: Int, packets: Int) -> Outcome {
  loan = @loans[at]
  if by is not :head { return :refused(403, "forbidden") }
  is_recount = loan.status == "rejected" and loan.was_counted and packets > 0
  if loan.status != "awaiting_count" and not is_recount {
    return :refused(409, "not_awaiting_count")
  }

  @loans[at].was_counted = true
  if packets == 0 {
    @loans[at].status = "rejected"
    return :rejected(["no_seed_received"])
  }

  @loans[at].status = "accepted"
  harvested = loan.harvested else panic("a return has a harvest")
  @lots.push(Lot { crop: @lots[loan.lot].crop, harvested, left: packets, parent: loan.lot })
  :accepted
}

fn Model.sow(edit self, by: Person, at: Int, sprouted: Int, day: Int) -> Outcome {
  if by is not :head { return :refused(403, "forbidden") }
  if day < @lots[at].harvested { return :refused(400, "bad_test_date") }
  if sprouted > 10 { return :refused(400, "bad_sprouted") }
  passed = sprouted >= @standards_of(@lots[at].crop).min_tenths
  @lots[at].sowings.push(Sowing { number: @tested_lots.size, day, sprouted, passed })
  @tested_lots.push(at)
  :tested(passed)
}

fn Model.void(edit self, by: Person, number: Int) -> Outcome {
  if by is not :head { return :refused(403, "forbidden") }
  edit lot = @lots[@tested_lots[number]]
  edit sowing = lot.sowings.first_where(it => it.number == number) else panic("it's this lot's")
  if sowing.voided_on is not none { return :refused(409, "already_void") }
  sowing.voided_on = @today
  :voided
}

fn Model.end_codes(edit self, member: Person) {
  for edit code in @codes {
    if code.member == member { code.has_ended = true }
  }
}

// The head curator makes every code.
fn Model.change_password(edit self, member: Person) {
  for other in Person.all {
    if other == member or member is :head { @end_codes(other) }
  }
}

fn Model.make_code(edit self, by: Person, member: Person) -> Outcome {
  if by is not :head { return :refused(403, "forbidden") }
  if member is :head { return :refused(403, "outranked") }
  @end_codes(member)
  @codes.push(Code { member, day: @today })
  :done
}

// Days pass 24 hours at a time, so only today's codes are in time.
fn Model.reset(edit self, member: Person, at: Int) -> Outcome {
  if @codes[at] != Code { member, day: @today } or @suspended.has(member) {
    return :refused(403, "bad_code")
  }

  @end_codes(member)
  :given_back
}

// Who sends the step's request.
pub fn Model.sender(self, step: Step) -> Person {
  match step {
    :borrow(by, _, _) | :count(by, _, _) | :sow(by, _, _, _) => by
    :void(by, _) | :make_code(by, _) | :change_password(by) => by
    :bring_back(back, _) => @loans[pick(back, @loans.size)].borrower
    :bring_back_for_another(back) =>
      Person.all[(Int(@loans[pick(back, @loans.size)].borrower) + 1) % 3]
    else => :head
  }
}

// There has to be a lot, a test, a loan and a code already, for a step that picks one.
pub fn Model.apply(edit self, step: Step) -> Outcome {
  if @suspended.has(@sender(step)) { return :refused(401, "bad_key") }
  match step {
    :bring_in(crop, packets, age) =>
      @lots.push(Lot { crop, harvested: @today - age, left: packets })
    :write_off(back, packets) => {
      edit lot = @lots[pick(back, @lots.size)]
      if packets > lot.left { return :refused(409, "not_enough_seed") }
      lot.left -= packets
      lot.written_off += packets
    }
    :sow(by, back, sprouted, days_ago) =>
      return @sow(by, pick(back, @lots.size), sprouted, @today - days_ago)
    :void(by, back) => return @void(by, pick(back, @tested_lots.size))
    :void_under_another_lot(_) => return :refused(404, "not_found")
    :borrow(by, crop, packets) => return @lend(by, crop, packets, false)
    :release(to, _, _) if @suspended.has(to) => return :refused(409, "suspended")
    :release(to, crop, packets) => return @lend(to, crop, packets, true)
    :bring_back(back, growing) => return @bring_back(pick(back, @loans.size), growing)
    :bring_back_for_another(_) => return :refused(404, "not_found")
    :count(by, back, packets) => return @count(by, pick(back, @loans.size), packets)
    :set_suspension(:head, _) => return :refused(403, "outranked")
    :set_suspension(member, true) => @suspended.push_unique(member)
    :set_suspension(member, false) => @suspended.retain(other => other != member)
    :make_code(by, to) => return @make_code(by, to)
    :reset(member, back) => return @reset(member, pick(back, @codes.size))
    :change_password(member) => @change_password(member)
    :set_reserve(crop, packets) => @standards[Int(crop)].reserve = packets
    :set_viability(crop, days) => @standards[Int(crop)].viable_days = days
    :set_minimums(crop, plants, meters) => {
      @standards[Int(crop)].plants = plants
      @standards[Int(crop)].meters = meters
    }
    :set_germination(crop, minimum, retest_days) => {
      @standards[Int(crop)].min_tenths = minimum
      @standards[Int(crop)].retest_days = retest_days
    }
    :pass_days(days) => @today += days
    :restart => {}
  }

  :done
}

// Every run begins with these, so that there's a lot, a test, a loan and a code to pick.
pub const opening: List<Step> = [
  :bring_in(:kale, 6, 5),
  :bring_in(:leek, 6, 0),
  :sow(:head, 0, 9, 0),
  :borrow(:ann, :kale, 1),
  :make_code(:head, :ann),
]

// Steps that keep the shelves stocked, and mostly return loans that are still out, or count returns
// that are waiting.
pub fn busy_steps(seed: u64, count: Int) -> List<Step> {
  var rng = random.new(seed), model = Model {}, steps = List<Step>()
  for step in opening { _ = model.apply(step) }
  for _ in 0..count {
    step = model.likely_step(edit rng)
    _ = model.apply(step)
    steps.push(step)
  }

  steps
}

fn Model.likely_step(self, edit rng: random.Rng) -> Step {
  (person, crop) = (Person.all[rng.below(3)], Crop.all[rng.below(2)])
  (few, up_to_few, span) = (1 + rng.below(6), rng.below(7), 1 + rng.below(12))
  recent = @loans.last_items(7).reversed()
  out = recent.find_where(loan => loan.status == "out") else 0
  waiting = recent.find_where(loan => loan.status == "awaiting_count") else 0
  rejected = recent.find_where(loan => loan.status == "rejected") else 0
  match rng.below(59) {
    0..=5 => :bring_in(crop, few, rng.below(span))
    6..=7 => :write_off(up_to_few, few)
    8..=16 => :borrow(person, crop, 1 + rng.below(few))
    17..=18 => :release(person, crop, few)
    19..=20 => :bring_back(out, Growing {
      packets: few,
      harvest: Harvest.all[rng.below(2)],
      plants: :enough,
      isolation: :enough,
    })
    21..=23 => :bring_back(if few == 1 { up_to_few } else { out }, Growing {
      packets: rng.below(3),
      harvest: Harvest.all[rng.below(6) % 4],
      plants: Record.all[rng.below(3)],
      isolation: Record.all[rng.below(3)],
    })
    24 => :bring_back_for_another(up_to_few)
    25 => :set_reserve(crop, up_to_few)
    26 => :set_viability(crop, span)
    27 => :set_minimums(crop, few, 1 + rng.below(6))
    28 => :pass_days(few)
    29..=31 => :count(:head, waiting, few)
    32 => :count(:head, waiting, 0)
    33 => :count(person, up_to_few, few)
    34..=36 => :set_suspension(person, few <= 2)
    37..=42 => :sow(:head, up_to_few, 4 + rng.below(8), rng.below(few))
    43 => :sow(person, up_to_few, rng.below(11), span)
    44 => :set_germination(crop, 4 + few, span)
    45..=46 => :make_code(if few == 1 { Person.all[rng.below(2)] } else { :head }, person)
    47..=48 => :reset(person, rng.below(2))
    49 => :reset(@codes[pick(0, @codes.size)].member, 0)
    50 => :change_password(person)
    51..=53 => :void(:head, rng.below(few))
    54 => :void(person, up_to_few)
    55 => :void_under_another_lot(up_to_few)
    56..=57 => :count(:head, rejected, rng.below(3))
    else => :restart
  }
}
