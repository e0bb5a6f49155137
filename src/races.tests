// A simulation only has time for a few orders of two requests. So these slow the database down, and
// start one request between each two statements of the other. However they overlap, the replies and
// the books have to be as if one had come after the other.
import codec
import keys
import sha256
import sql
import tasks
import server/scenarios { Reply }
import ./scenes {
  accountant_of, adjust, answer, close_month, controller, publish_rate, send, with_rows, withdraw,
}

with scenarios
with Keys, keys.KeyChecks = scenes.server_keys()

// Where one of these changes January's figures or its limit, it puts the pair over that limit.
type Request =
  | close
  | sister_close
  | upload
  | adjust
  | withdraw
  | unpair
  | answer
  | change_rate
  | lower_limit
  | add_company
  | reopen

const january: Str = "/months/2027-01/pairs/DE/US"

// Both could close January, with 10.00 unexplained.
const ready_to_close: Sql = """
  insert into policy (currency, unexplained_limit) values ('EUR', 50);
  insert into company (code, name, currency, decimals, first_month, submitted_through, ordinal) values
    ('DE', 'DE', 'EUR', 2, '2027-01', '2027-01', 1), ('US', 'US', 'USD', 2, '2027-01', '2027-01', 2);
  insert into account (name, role, company, token_hash)
    select code, 'accountant', code, sha256(code::bytea) from company order by code;
  insert into rate values ('USD', '2027-01-01', 0.5), ('USD', '2027-01-31', 0.5);
  insert into line (id, company, number, counterparty, side, reference, date, amount, added_by, pair_with)
    values (1, 'DE', '1', 'US', 'sale', 'A', '2027-01-10', 110, 2, null),
      (2, 'US', '1', 'DE', 'purchase', 'X', '2027-01-10', 200, 3, 'A')
  """

// The id of the difference between those two lines.
fn difference_id() -> Text { codec.hex(sha256.sha256("[1, 2]")[..12]) }

fn ask(request: Request) -> Reply {
  (de, us) = (accountant_of("DE"), accountant_of("US"))
  match request {
    :close => close_month(de)
    :sister_close => close_month(us)
    :upload => send(us, ["2,DE,sale,B,2027-01-10,200"])
    :adjust => adjust(us, "J1,DE,sale,D,2027-01-31,400")
    :withdraw => withdraw(us, ["1"])
    :unpair => us.delete("/lines/2/pairing")
    :answer => answer(us, january, difference_id(), "DE")
    :change_rate => publish_rate("USD", "2027-01-01", "0.1")
    :lower_limit => controller().put("/group", `{"currency":"EUR","unexplained_limit":9}`)
    :reopen => controller().post("/months/2027-01/reopen/DE", "")
    :add_company => controller()
      .post("/companies", `{"code":"FR","name":"FR","currency":"EUR","first_month":"2027-01"}`)
  }
}

const round_trip = 10ms

// The two replies, and then the books.
data Outcome { seen: List<Text>, has_overlapped: Bool }

fn play(earlier: Request?, first: Request, second: Request, delay: Duration) -> Outcome {
  var outcome = Outcome { seen: [], has_overlapped: false }
  with_rows(ready_to_close, () => {
    if earlier is some(request) { expect ask(request).status() == 204 }
    scenarios.set_peer("sql", :slow(round_trip))
    start = Clock.monotonic()
    ends = tasks.map_index(2, i => {
      if i == 1 { _ = tasks.sleep(delay) }
      reply = ask([first, second][i])
      expect reply.status() < 500
      ("{reply.status()} {reply.body}", Clock.monotonic() - start)
    })

    scenarios.set_peer("sql", :ok)
    books = [january, "/months/2027-02/pairs/DE/US", "/lines", "/companies"].map(
      path => controller().get(path).body
    )
    outcome = Outcome {
      seen: ends.map(end => copy end.0) + books,
      has_overlapped: delay < ends[0].1,
    }
  })

  outcome
}

fn expect_as_if_in_turn(one: Request, other: Request, earlier: Request? = none) {
  in_turn = [play(earlier, one, other, 10s).seen, swapped(play(earlier, other, one, 10s).seen)]

  // Each succeeds if it goes first.
  expect in_turn[0][0].starts_with("20") and in_turn[1][1].starts_with("20")

  for is_swapped in [false, true] {
    var delay = round_trip / 2, overlaps = 0
    loop {
      outcome = if is_swapped {
        play(earlier, other, one, delay)
      } else {
        play(earlier, one, other, delay)
      }

      if not outcome.has_overlapped { break }
      expect in_turn.has(if is_swapped { swapped(outcome.seen) } else { outcome.seen })
      delay += round_trip
      overlaps += 1
    }

    // Or else the database wasn't slowed down, and nothing raced.
    expect overlaps >= 5
  }
}

fn swapped(take seen: List<Text>) -> List<Text> {
  seen.swap(0, 1)
  seen
}

test "a close and any other change happen as if in turn, however they overlap" {
  set_time_limit(5m)
  expect_as_if_in_turn(:close, each(Request.all.filter(other => other != :reopen)))
}

test "my sister closes either on our frozen figures, or not until I've submitted again" {
  set_time_limit(5m)
  expect_as_if_in_turn(:reopen, :sister_close, earlier: :close)
}

test "two of a company's own writes happen as if in turn, however they overlap" {
  set_time_limit(5m)
  (one, other): (Request, Request) =
    each((:upload, :upload), (:upload, :adjust), (:withdraw, :unpair))
  expect_as_if_in_turn(one, other)
}
