// Takes the same steps on the server and in model.tests, and compares the two.
import json
import server/scenarios { Reply, TestClient, as_user, move_clock }
import /src/model as plain { Crop, Growing, Model, Outcome, Person, Step, pick }
import /src/main { with_server }
import ./helpers/replies { all_ids, has_open_loans, ids_in, names_in }
import ./helpers/requests {
  Variety, add_lot, add_variety, ask_for_code, borrow, bring_back, change_password, count, date_of,
  log_in, member_id, record_test, release, reset, sign_up, suspend, void_test,
}
import ./helpers/set_up { kill_and_restart }

// The server's side of a comparison with the model. Each list is in the model's order.
data Library {
  clients: List<TestClient>,
  members: List<Text>,
  varieties: List<Text>,
  lots: List<Text> = [],
  tests: List<Text> = [],
  loans: List<Text> = [],
  codes: List<Text> = [],
}

fn open_library() -> Library {
  (ann, bo, head) = (sign_up("ann"), sign_up("bo"), log_in("head"))
  varieties = Crop.all.map(crop => {
    add_variety(head, Variety {
      name: crop.name,
      viable_days: 10,
      reserve_packets: 3,
      retest_days: 8,
    })
  })

  members = Person.all.map(person => member_id(head, person.name))
  Library { clients: [ann, bo, head], members, varieties }
}

fn Library.client(self, person: Person) -> TestClient { @clients[Int(person)] }

fn Library.loan_path(self, back: Int) -> Text { "/loans/{@loans[pick(back, @loans.size)]}" }

fn Library.amend(self, crop: Crop, fields: Str) -> Outcome {
  refusal_in(@client(:head).patch(@varieties[Int(crop)], "\{{fields}}"), 200) else :done
}

// A member whose suspension is lifted has to log in again.
fn Library.set_suspension(edit self, model: Model, member: Person, suspended: Bool) -> Reply {
  reply = suspend(@client(:head), @members[Int(member)], suspended)
  if model.suspended.has(member) and not suspended {
    expect @client(member).get("/loans").status() == 401
    @clients[Int(member)] = log_in(member.name)
  }

  reply
}

// If the reply has a new token for them, their old one has ended, and otherwise it hasn't.
fn Library.renew(edit self, model: Model, person: Person, reply: Reply) {
  has_ended = reply.status() == 200 or model.suspended.has(person)
  expect @client(person).get("/loans").status() == if has_ended { 401 } else { 200 }
  if reply.status() == 200 {
    @clients[Int(person)] = as_user(person.name).with_login(reply)
  }
}

// A record that's short misses its minimum by as little as it can.
fn report_json(model: Model, loan: plain.Loan, growing: Growing) -> Text {
  standards = model.standards_of(model.lots[loan.lot].crop)
  plants = match growing.plants {
    :enough => "{standards.plants}"
    :short => "{standards.plants - 1}"
    :missing => "null"
  }

  meters = match growing.isolation {
    :enough => "{standards.meters}"
    :short => "{standards.meters - 1}.99"
    :missing => "null"
  }

  harvested_on = date_of(model.day_of(growing.harvest, loan))
  "\{\"packets\":{growing.packets},\"harvested_on\":\"{harvested_on}\",\"plants\":{plants},\"isolation_meters\":{meters}}"
}

fn expect_recorded(returned: Reply, report: Str, day: Int) {
  (sent, kept) = (json.parse(report), json.parse(returned.json_at("returned.report")))
  expect returned.text_at("returned.on") == date_of(day)
  expect kept.at("harvested_on").text() == sent.at("harvested_on").text()
  for field in ["packets", "plants", "isolation_meters"] {
    expect kept.at(field).opt_float() == sent.at(field).opt_float()
  }
}

// Returns none if the request worked, and then expects it to have had this status.
fn refusal_in(reply: Reply, success: Int) -> Outcome? {
  if reply.status() >= 400 { return :refused(reply.status(), reply.text_at("error")) }
  expect reply.status() == success
  none
}

// Each of these three reads the reply to a step that worked, and keeps the id of anything new.
fn Library.read_test(edit self, recorded: Reply) -> Outcome {
  @tests.push(recorded.text_at("id"))
  :tested(recorded.json_at("passed") == "true")
}

fn Library.read_loan(edit self, lent: Reply) -> Outcome {
  @loans.push(lent.text_at("id"))
  :lent(@lots.find(lent.text_at("lot")) else panic("an unknown lot was lent"))
}

fn Library.read_verdict(edit self, loan: Reply) -> Outcome {
  if loan.text_at("status") == "awaiting_count" { return :awaiting_count }
  if loan.text_at("status") == "accepted" {
    @lots.push(loan.text_at("returned.new_lot"))
    return :accepted
  }

  reasons = loan.int_at("returned.reasons.size")
  :rejected(List.filled_by(reasons, at => loan.text_at("returned.reasons.{at}.code")))
}

// Takes the step on the server. `model` is as it was before the step.
fn Library.apply(edit self, model: Model, step: Step) -> Outcome {
  head = @client(:head)
  match step {
    :bring_in(crop, packets, age) => {
      @lots.push(add_lot(head, @varieties[Int(crop)], packets, model.today - age))
      :done
    }
    :write_off(back, packets) => {
      lost = json.object().put("packets", packets).finish()
      reply = head.post("/lots/{@lots[pick(back, @lots.size)]}/write-offs", lost)
      refusal_in(reply, 200) else :done
    }
    :sow(by, back, sprouted, days_ago) => {
      lot = @lots[pick(back, @lots.size)]
      reply = record_test(@client(by), lot, sprouted, 10, model.today - days_ago)
      refusal_in(reply, 201) else @read_test(reply)
    }
    :void(by, back) => {
      at = pick(back, @tests.size)
      reply = void_test(@client(by), @lots[model.tested_lots[at]], @tests[at])
      refusal_in(reply, 200) else :voided
    }
    :void_under_another_lot(back) => {
      at = pick(back, @tests.size)
      reply = void_test(head, @lots[(model.tested_lots[at] + 1) % @lots.size], @tests[at])
      refusal_in(reply, 200) else :voided
    }
    :borrow(by, crop, packets) => {
      reply = borrow(@client(by), @varieties[Int(crop)], packets)
      refusal_in(reply, 201) else @read_loan(reply)
    }
    :release(to, crop, packets) => {
      reply = release(head, @varieties[Int(crop)], @members[Int(to)], packets)
      refusal_in(reply, 201) else @read_loan(reply)
    }
    :bring_back(back, growing) => {
      loan = model.loans[pick(back, @loans.size)]
      report = report_json(model, loan, growing)
      reply = @client(loan.borrower).post("{@loan_path(back)}/return", report)
      if refusal_in(reply, 200) is some(refusal) { return refusal }
      expect_recorded(reply, report, model.today)
      @read_verdict(reply)
    }
    :bring_back_for_another(back) => {
      reply = bring_back(@client(model.sender(step)), @loan_path(back))
      refusal_in(reply, 200) else @read_verdict(reply)
    }
    :count(by, back, packets) => {
      reply = count(@client(by), @loan_path(back), packets)
      if refusal_in(reply, 200) is some(refusal) { return refusal }
      expect reply.int_at("returned.count.packets") == packets
      expect reply.text_at("returned.count.on") == date_of(model.today)
      @read_verdict(reply)
    }
    :set_suspension(member, suspended) =>
      refusal_in(@set_suspension(model, member, suspended), 200) else :done
    :make_code(by, to) => {
      reply = ask_for_code(@client(by), @members[Int(to)])
      if refusal_in(reply, 201) is some(refusal) { return refusal }
      @codes.push(reply.text_at("code"))
      :done
    }
    :reset(member, back) => {
      reply = reset(member.name, @codes[pick(back, @codes.size)], "{member.name} password")
      @renew(model, member, reply)
      refusal_in(reply, 200) else :given_back
    }
    :change_password(member) => {
      password = "{member.name} password"
      reply = change_password(@client(member), password, password)
      @renew(model, member, reply)
      refusal_in(reply, 200) else :done
    }
    :set_reserve(crop, packets) => @amend(crop, "\"reserve_packets\":{packets}")
    :set_viability(crop, days) => @amend(crop, "\"viable_days\":{days}")
    :set_minimums(crop, plants, meters) =>
      @amend(crop, "\"min_plants\":{plants},\"min_isolation_meters\":{meters}")
    :set_germination(crop, minimum, days) =>
      @amend(crop, "\"min_germination_percent\":{minimum * 10},\"retest_days\":{days}")
    :pass_days(days) => {
      move_clock(24h * days)
      for at, person in Person.all {  // A session lasts 30 days.
        if not model.suspended.has(person) { @clients[at] = log_in(person.name) }
      }

      :done
    }
    :restart => {
      kill_and_restart()
      :done
    }
  }
}

fn Library.expect_stock(self, model: Model) {
  shown = @client(if model.suspended.has(:ann) { :head } else { :ann }).get("/varieties")
  for at, crop in Crop.all {
    viable = model.viable(crop, model.today)
    left = model.lots.sum(lot => if lot.crop == crop { lot.left } else { 0 })
    expect shown.int_at("items.{at}.viable_packets") == viable
    expect shown.int_at("items.{at}.expired_packets") == left - viable
    expect shown.text_at("items.{at}.lost_on") == date_of(model.lost_on(crop))
    expect json.parse(shown.json_at("items.{at}")).at("short_on").opt_text()
      == model.short_on(crop).map(day => date_of(day))
  }
}

fn Library.expect_grow_outs(self, model: Model, days: Int) {
  shown = @client(:head).get("/grow-outs?within={days}")
  expect names_in(shown) == model.grow_outs(days).map(crop => copy crop.name)
  for at, crop in model.grow_outs(days) {
    expect has_open_loans(
      shown,
      at,
      model.loans_with(crop, "out"),
      model.loans_with(crop, "awaiting_count"),
    )
  }
}

fn Library.expect_lots(self, model: Model) {
  for crop in Crop.all {
    var ids = List<Text>()
    for at, lot in model.lots {
      if lot.crop == crop { ids.push(@lots[at]) }
    }

    expect all_ids(@client(:bo), "{@varieties[Int(crop)]}/lots", 3) == ids
  }

  for at, lot in model.lots {
    lineage = @client(:bo).get("/lots/{@lots[at]}/lineage")
    lent = model.loans.sum(loan => if loan.lot == at { loan.packets } else { 0 })
    expect "/varieties/{lineage.text_at("items.0.variety")}" == @varieties[Int(lot.crop)]
    expect lineage.int_at("items.0.packets_received") == lot.left + lent + lot.written_off
    expect lineage.int_at("items.0.packets_left") == lot.left
    expect lineage.int_at("items.0.packets_lent") == lent
    expect lineage.int_at("items.0.packets_written_off") == lot.written_off
    expect lineage.text_at("items.0.harvested_on") == date_of(lot.harvested)
    expect lineage.json_at("items.0.is_viable") == "{model.sprouts(lot, model.today)}"
    expect lineage.text_at("items.0.expires_on") == date_of(model.expiry(lot))

    tests = @client(:bo).get("/lots/{@lots[at]}/tests?limit=200")
    expect tests.int_at("items.size") == lot.sowings.size
    for place, sowing in lot.tests() {
      expect tests.text_at("items.{place}.tested_on") == date_of(sowing.day)
      expect tests.int_at("items.{place}.sprouted") == sowing.sprouted
      expect tests.json_at("items.{place}.passed") == "{sowing.passed}"
      expect tests.text_at("items.{place}.id") == @tests[sowing.number]
      expect json.parse(tests.json_at("items.{place}")).at("voided").at("on").opt_text()
        == sowing.voided_on.map(day => date_of(day))
    }

    var ancestors: List<Text> = [@lots[at]], reached = at
    while model.lots[reached].parent is some(parent) {
      ancestors.push(@lots[parent])
      reached = parent
    }

    expect ids_in(lineage) == ancestors
    expect all_ids(@client(:bo), "/lots/{@lots[at]}/lineage", 1) == ancestors
  }
}

fn Library.expect_loans(self, model: Model) {
  for person in Person.all {
    var visible = List<Text>()
    for at, loan in reverse model.loans {
      if person is :head or loan.borrower == person { visible.push(@loans[at]) }
    }

    expect ids_in(@client(person).get("/loans?limit=200")) == visible
    expect all_ids(@client(person), "/loans", 3) == visible
    for status in ["out", "awaiting_count", "accepted", "rejected"] {
      expect all_ids(@client(person), "/loans?status={status}", 3) == visible.filter(id => {
        @loans.find(id) is some(at) and model.loans[at].status == status
      })
    }
  }

  for at, loan in model.loans {
    shown = @client(loan.borrower).get("/loans/{@loans[at]}")
    expect shown.text_at("member") == @members[Int(loan.borrower)]
    expect "/varieties/{shown.text_at("variety")}" == @varieties[Int(model.lots[loan.lot].crop)]
    expect shown.text_at("lot") == @lots[loan.lot]
    expect shown.int_at("packets") == loan.packets and shown.text_at("status") == loan.status
    expect shown.text_at("lent_on") == date_of(loan.day)
    expect shown.contains("released_by") == loan.is_release
  }
}

// Returns how each step ended.
fn compare_with_model(steps: [Step]) -> List<Outcome> {
  var library = open_library(), model = Model {}, outcomes = List<Outcome>()
  for step in plain.opening + steps {
    outcome = library.apply(model, step)
    expect outcome == model.apply(step)
    library.expect_stock(model)
    library.expect_grow_outs(model, outcomes.size % 13)
    outcomes.push(outcome)
  }

  for member in model.suspended { _ = library.set_suspension(model, member, false) }
  library.expect_lots(model)
  library.expect_loans(model)
  outcomes
}

test "the server agrees with a plain model" (steps: List<Step>) with scenarios {
  set_time_limit(5m)
  with_server(() => { _ = compare_with_model(steps) })
}

test "the server agrees with the model through a long run that has every outcome" with scenarios {
  set_time_limit(5m)
  steps = plain.busy_steps(each(1, 2, 3), 830)
  with_server(() => {
    seen = compare_with_model(steps).flat_map(outcome => match outcome {
      :rejected(codes) => codes
      :refused(_, code) => [code]
      :accepted => ["accepted"]
      :given_back => ["given_back"]
      :tested(true) => ["passed"]
      :tested(false) => ["failed"]
      :voided => ["voided"]
      :done | :lent(_) | :awaiting_count => []
    })

    for code in [
      "accepted", "already_returned", "bad_harvest_date", "not_found", "not_enough_seed", "reserve",
      "no_single_lot", "no_seed", "plants_not_recorded", "too_few_plants", "isolation_not_recorded",
      "too_little_isolation", "no_seed_received", "not_awaiting_count", "suspended", "bad_key",
      "passed", "failed", "bad_test_date", "bad_sprouted", "given_back", "bad_code", "voided",
      "already_void",
    ] {
      expect seen.has(code)
    }
  })
}
