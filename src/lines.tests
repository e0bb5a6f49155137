import json
import keys
import server/scenarios { Reply, TestClient }
import ./scenes {
  close_month, controller, is_broken, is_refused, line_id, new_company, submit_all, upload_all,
  with_group,
}

with scenarios
with Keys, keys.KeyChecks = scenes.server_keys()

const with_a: Str = `{"pair_with":"A"}`

fn pairing_of(company: Str, number: Str) -> Text { "/lines/{line_id(company, number)}/pairing" }

test "an accountant pairs their own line by hand, and can undo that" {
  with_group(() => {
    (de, fr) = (new_company("DE"), new_company("FR"))
    upload_all(de, ["1,FR,sale,A,2027-01-15,100"])
    upload_all(fr, ["1,DE,purchase,X,2027-01-15,90"])
    expect de.put(pairing_of("FR", "1"), with_a).status() == 404
    expect fr.put(pairing_of("FR", "1"), with_a).status() == 204
    expect de.delete(pairing_of("FR", "1")).status() == 404
    expect de.get("/months/2027-01/pairs/DE/FR").text_at("gross_unexplained") == "10.00"
    expect fr.delete(pairing_of("FR", "1")).status() == 204
    expect de.get("/months/2027-01/pairs/DE/FR").text_at("gross_unexplained") == "190.00"
    expect is_broken("line_is_never_rewritten", "update line set amount = 0")
  })
}

test "after a close, a carried line can be paired, and a settled one can't" {
  with_group(() => {
    (de, fr) = (new_company("DE"), new_company("FR"))
    upload_all(de, ["1,FR,sale,A,2027-01-15,20", "2,FR,sale,B,2027-01-15,5"])
    upload_all(fr, ["1,DE,purchase,X,2027-01-15,19", "2,DE,purchase,B,2027-01-15,5"])
    submit_all([de, fr])
    expect close_month(de).status() == 204

    expect is_refused(fr.put(pairing_of("FR", "2"), with_a), 409, "month_closed")
    expect fr.put(pairing_of("FR", "1"), with_a).status() == 204
    expect de.get("/months/2027-01/pairs/DE/FR").text_at("gross_unexplained") == "39.00"
    expect de.get("/months/2027-02/pairs/DE/FR").text_at("gross_unexplained") == "1.00"
  })
}

// ## Which choices count

const november: Str = "2026-11"

// Runs a scene in which DE sells, FR buys, and both have submitted November.
fn with_sisters(scene: fn(TestClient, TestClient)) {
  with_group(() => {
    (de, fr) = (new_company("DE", first_month: november), new_company("FR", first_month: november))
    submit_all([de, fr], november)
    scene(de, fr)
  })
}

// Each line is a reference and an amount, as in "INV-1,1000".
fn sell(de: TestClient, lines: [Str], date: Str = "2026-11-10") { book(de, "FR,sale", lines, date) }

fn buy(fr: TestClient, lines: [Str], date: Str = "2026-11-10") {
  book(fr, "DE,purchase", lines, date)
}

fn book(accountant: TestClient, trade: Str, lines: [Str], date: Str) {
  for line in lines {
    (reference, rest) = line.cut(',')
    amount = rest else panic("a line has an amount")
    upload_all(accountant, ["{reference} {amount},{trade},{reference},{date},{amount}"])
  }
}

fn choose(accountant: TestClient, lines: [Str], reference: Str) {
  choice = json.object().put("pair_with", reference).finish()
  for line in lines {
    expect accountant.put(pairing_in_books(accountant, line), choice).status() == 204
  }
}

fn pairing_in_books(accountant: TestClient, line: Str) -> Text {
  pairing_of(accountant.name, line.replace(",", " "))
}

fn report(month: Str = november) -> Reply { controller().get("/months/{month}/pairs/DE/FR") }

fn gross(month: Str = november) -> Text {
  amount = report(month).text_at("gross_unexplained")
  expect controller().get("/months/{month}").text_at("pairs.0.gross_unexplained") == amount
  amount
}

// Describes each of November's differences by its rule, its lines' numbers and what's unexplained.
fn differences() -> List<Text> {
  shown = report()
  List
    .filled_by(shown.int_at("count"), at => {
      path = "differences.{at}"
      numbers = List.filled_by(
        shown.int_at("{path}.lines.size"),
        line => shown.text_at("{path}.lines.{line}.number"),
      )
      rule = shown.text_at("{path}.paired_by")
      "{rule}: {numbers.sorted().join(", ")}: {shown.text_at("{path}.unexplained")}"
    })
    .sorted()
}

fn both_close(de: TestClient, fr: TestClient) -> Bool {
  [de, fr].all(each => close_month(each, november).status() == 204)
}

fn neither_closes(de: TestClient, fr: TestClient) -> Bool {
  [de, fr].all(each => is_refused(close_month(each, november), 409, "over_limit"))
}

test "a bill and a credit note that are paired by hand don't cancel" {
  with_sisters((de, fr) => {
    sell(de, ["INV-1,1000", "INV-2,7000", "CN-3,-7000"])
    buy(fr, ["INV-1,1000"])
    choose(de, ["INV-2,7000", "CN-3,-7000"], "INV-1")
    expect gross() == "14000.00"
    expect neither_closes(de, fr)
  })
}

test "choices that were made before the sister's line came are held to the same rule" {
  with_sisters((de, fr) => {
    sell(de, ["INV-1,1000", "INV-2,7000", "CN-3,-7000"])
    choose(de, ["INV-2,7000", "CN-3,-7000"], "INV-1")
    buy(fr, ["INV-1,1000"])
    expect gross() == "14000.00"
  })
}

test "the buyer's choices are held to the same rule" {
  with_sisters((de, fr) => {
    sell(de, ["INV-1,1000"])
    buy(fr, ["INV-1,1000", "PO-8,300", "PO-9,-300"])
    choose(fr, ["PO-8,300", "PO-9,-300"], "INV-1")
    expect gross() == "600.00"
  })
}

test "a choice that doesn't count is saved and shown, and counts once the obstacle is withdrawn" {
  with_sisters((de, fr) => {
    sell(de, ["INV-1,1000", "INV-2,500", "CN-3,-70"])
    buy(fr, ["INV-1,1490"])
    choose(de, ["INV-2,500", "CN-3,-70"], "INV-1")
    expect gross() == "1060.00"
    expect de.get("/lines").text_at("items.1.pair_with") == "INV-1"
    expect report().text_at("differences.0.paired_by") == "unpaired"
    expect report().text_at("differences.0.lines.0.pair_with") == "INV-1"

    expect de.post("/withdrawals", `{"numbers":["CN-3 -70"]}`).status() == 204
    expect gross() == "10.00"
  })
}

test "carried lines don't cancel, and their frozen month keeps its figures" {
  with_sisters((de, fr) => {
    sell(de, ["INV-2,20", "CN-3,-20"])
    expect both_close(de, fr)
    sell(de, ["INV-1,1000"], "2026-12-10")
    buy(fr, ["INV-1,1000"], "2026-12-10")
    choose(de, ["INV-2,20", "CN-3,-20"], "INV-1")
    expect gross("2026-12") == "40.00" and gross() == "40.00"
  })
}

test "a credit note that's dated next month doesn't turn a missing bill into timing" {
  with_sisters((de, fr) => {
    sell(de, ["INV-1,1000", "INV-2,7000"])
    sell(de, ["CN-3,-7000"], "2026-12-10")
    buy(fr, ["INV-1,1000"])
    choose(de, ["INV-2,7000", "CN-3,-7000"], "INV-1")
    expect gross() == "7000.00"
  })
}

test "a credit note that's reversed next month doesn't cancel a bill in this one" {
  with_sisters((de, fr) => {
    sell(de, ["INV-1,1000", "INV-2,7000", "CN-3,-7000"])
    sell(de, ["CN-3,7000"], "2026-12-10")
    buy(fr, ["INV-1,1000"])
    choose(de, ["INV-2,7000", "CN-3,-7000", "CN-3,7000"], "INV-1")
    expect gross() == "14000.00"
  })
}

test "a bill or a credit note can join a document that's paired by its reference" {
  (second, purchase, left) =
    each(("INV-2,500", "INV-1,1490", "10.00"), ("CN-2,-200", "INV-1,800", "0.00"))
  with_sisters((de, fr) => {
    sell(de, ["INV-1,1000", second])
    buy(fr, [purchase])
    choose(de, [second], "INV-1")
    expect gross() == left
    expect both_close(de, fr)
  })
}

test "lines with one reference are one document, whatever their signs" {
  credit = each("INV-1,-100", "inv001,-100")
  with_sisters((de, fr) => {
    sell(de, ["INV-1,1000", credit])
    buy(fr, ["PO-7,880"])
    choose(de, ["INV-1,1000", credit], "PO-7")
    expect gross() == "20.00"
    expect both_close(de, fr)
  })
}

test "a bill and its credit note go with one net purchase once the buyer has chosen the bill" {
  with_sisters((de, fr) => {
    sell(de, ["INV-1,1000", "CN-2,-200"])
    buy(fr, ["PO-7,800"])
    choose(de, ["INV-1,1000", "CN-2,-200"], "PO-7")
    expect gross() == "2000.00"

    expect de.delete(pairing_in_books(de, "INV-1,1000")).status() == 204
    choose(fr, ["PO-7,800"], "INV-1")
    expect gross() == "0.00"
    expect both_close(de, fr)
  })
}

test "an adjustment with the same reference and choice as the line it corrects joins that line" {
  with_sisters((de, fr) => {
    sell(de, ["INV-1,1000", "CN-2,-200"])
    buy(fr, ["PO-7,700"])
    choose(de, ["CN-2,-200"], "PO-7")
    choose(fr, ["PO-7,700"], "INV-1")
    expect gross() == "100.00"

    line = `"number":"PO-7 100","counterparty":"DE","side":"purchase","reference":"PO-7"`
    body = "\{{line},\"date\":\"2026-11-10\",\"amount\":100,\"reason\":\"Short\"}"
    expect fr.post("/adjustments", body).status() == 201
    choose(fr, ["PO-7,100"], "INV-1")
    expect gross() == "0.00"
    expect both_close(de, fr)
  })
}

test "two companies can't pair several documents with several between them" {
  is_seller_first = each(true, false)
  with_sisters((de, fr) => {
    sell(de, ["INV-1,1000", "INV-2,1000"])
    buy(fr, ["INV-1,1500", "INV-2,500"])
    if is_seller_first { choose(de, ["INV-2,1000"], "INV-1") }
    choose(fr, ["INV-2,500"], "INV-1")
    if not is_seller_first { choose(de, ["INV-2,1000"], "INV-1") }

    found = report()
    expect gross() == "1000.00" and found.int_at("count") == 2
    expect [0, 1].map(at => found.text_at("differences.{at}.unexplained")) == ["-500.00", "500.00"]
    expect neither_closes(de, fr)

    expect de.delete(pairing_in_books(de, "INV-2,1000")).status() == 204
    expect gross() == "2000.00"
  })
}

test "a choice of a sale that's paired elsewhere doesn't net off two purchases" {
  with_sisters((de, fr) => {
    sell(de, ["INV-1,1000"])
    buy(fr, ["PO-7,1000", "INV-1,7000", "CN-3,-7000"])
    choose(de, ["INV-1,1000"], "PO-7")
    choose(fr, ["CN-3,-7000"], "INV-1")
    expect gross() == "14000.00"
    expect neither_closes(de, fr)

    expect de.delete(pairing_in_books(de, "INV-1,1000")).status() == 204
    expect gross() == "2000.00"
  })
}

test "a sale's choice goes with the purchase that's still under that reference, in any order" {
  (purchases, is_second_paired) =
    (each(["PO-7,990", "PO-7,490"], ["PO-7,490", "PO-7,990"]), each(false, true))
  with_sisters((de, fr) => {
    sell(de, ["INV-1,1000", "INV-2,500"])
    buy(fr, purchases)
    choose(fr, ["PO-7,990"], "INV-1")
    choose(de, ["INV-2,500"], "PO-7")
    if is_second_paired { choose(fr, ["PO-7,490"], "INV-2") }
    expect differences()
      == ["reference: INV-1 1000, PO-7 990: 10.00", "reference: INV-2 500, PO-7 490: 10.00"]
    expect both_close(de, fr)
  })
}

test "next month's purchase doesn't keep a sale's choice from following the booked one" {
  is_late_first = each(false, true)
  with_sisters((de, fr) => {
    sell(de, ["INV-1,1000", "CN-2,-200"])
    if is_late_first { buy(fr, ["PO-7,300"], "2026-12-03") }
    buy(fr, ["PO-7,800"])
    if not is_late_first { buy(fr, ["PO-7,300"], "2026-12-03") }
    choose(de, ["CN-2,-200"], "PO-7")
    choose(fr, ["PO-7,800"], "INV-1")
    expect differences() == ["reference: CN-2 -200, INV-1 1000, PO-7 800: 0.00"]
  })
}

// ## Lists and next month's lines

test "next month's credit note doesn't take a bill away from the purchase that lists it" {
  has_seller_credited = each(false, true)
  with_sisters((de, fr) => {
    sell(de, ["INV-1,1000", "INV-2,500"])
    buy(fr, ["INV-1;INV-2,1500"])
    buy(fr, ["INV-1,-100"], "2026-12-05")
    if has_seller_credited { sell(de, ["INV-1,-100"], "2026-12-05") }
    expect gross() == "0.00"
    expect both_close(de, fr)
    expect gross("2026-12") == if has_seller_credited { "0.00" } else { "100.00" }
  })
}

test "nor does it take a purchase away from the sale that lists it" {
  with_sisters((de, fr) => {
    sell(de, ["INV-1;INV-2,1500"])
    sell(de, ["INV-1,-100"], "2026-12-05")
    buy(fr, ["INV-1,1000", "INV-2,500"])
    expect gross() == "0.00"
    expect both_close(de, fr)
  })
}

// ## Spelling

test "punctuation between letters doesn't keep a bill from its purchase" {
  (billed, booked) = each(("DE-INV-42", "DEINV42"), ("R.E. 42", "re042"))
  with_sisters((de, fr) => {
    sell(de, ["{billed},1000"])
    buy(fr, ["{booked},990"])
    expect differences() == ["reference: {billed} 1000, {booked} 990: 10.00"]
    expect both_close(de, fr)
  })
}

test "punctuation between digits keeps two numbers apart" {
  (billed, booked) = each(("1-23", "12-3"), ("2026-0043", "20260043"))
  with_sisters((de, fr) => {
    sell(de, ["{billed},1000"])
    buy(fr, ["{booked},990"])
    expect differences() == ["unpaired: {billed} 1000: 1000.00", "unpaired: {booked} 990: -990.00"]
    expect gross() == "1990.00"
  })
}

test "a list or a choice needn't have the punctuation of the bills that it names" {
  with_sisters((de, fr) => {
    sell(de, ["DE-INV-1,600", "DE-INV-2,400", "DE-INV-3,75"])
    buy(fr, ["DEINV1;DEINV2,990", "PO-7,70"])
    choose(fr, ["PO-7,70"], "DEINV3")
    expect differences() == [
      "listed_references: DE-INV-1 600, DE-INV-2 400, DEINV1;DEINV2 990: 10.00",
      "reference: DE-INV-3 75, PO-7 70: 5.00",
    ]
  })
}
