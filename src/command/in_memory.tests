// Compares the command and its files with the library, called on a parish that's kept in memory.
import time { Date }
import server/scenarios { run_command }
import ../main { example_requests, example_settings, output_of, with_example, write_requests }
import ../book { Book, Parish }
import ../bulletin
import ../parish_file
import ../random_parishes { shifted }
import ../reports
import ../requests_file
import ../samples { march }

type Day = Int where 5 <= it <= 10
type Wish = anniversary | fixed | flexible
data Arrival { is_murphy: Bool, day: Day, wish: Wish, may_share: Bool, may_forward: Bool }
type Step = arrive(Arrival) | next_day | record | release(u8)
type Steps = List<Step> where it.size <= 12

fn Arrival.row(self, id: Str, today: Date) -> Text {
  family = if @is_murphy { "Murphy" } else { "Kim" }
  timing = "{@wish is :anniversary},{if @wish is :flexible { 2 } else { 0 }}"
  "{id},{today},{family},Donor,For {id},{march(@day)},,{timing},{@may_share},{@may_forward},\n"
}

// The reports of a book, as the command should print them.
fn expect_reports(book: Book) {
  today = "{book.today}"
  for (command, report) in [
    ("plan p", reports.overview(book)),
    ("bulletin p --from 2027-03-05 --through 2027-03-10", bulletin.text(book, march(5), march(10))),
    ("confirmations p --since {today}", reports.confirmations(book, book.today)),
    ("forwarding p --since {today}", reports.forwarding_list(book, book.today)),
  ] {
    output = output_of(command, today)
    is_draft = output.starts_with("DRAFT: ")
    expect is_draft == (book.unrecorded_count() > 0)
    expect (if is_draft { output.cut_text("\n\n").1 else "" } else { output }) == report
  }
}

test "over any run of days, the command agrees with a parish that's kept in memory" (steps: Steps)
    with scenarios {
  with_example(() => {
    var rows = copy example_requests, today = march(3)
    var parish = Parish { ..parish_file.read(example_settings), requests: requests_file.read(rows) }
    for step in [Step.record] + steps {
      match step {
        :arrive(arrival) => {
          rows.add(arrival.row("R{parish.requests.size + 1}", today))
          write_requests(rows)
          parish.requests.push(requests_file.read(rows)[parish.requests.size])
        }
        :next_day => today = shifted(today, 1)
        :record => {
          planned = book.plan(parish, today)
          expect output_of("record p", "{today}")
            .starts_with("Recorded {planned.unrecorded_count()} ")
          for at, edit request in parish.requests {
            request.terms.promise = planned.promise_for(at)
          }
        }
        :release(number) => {
          edit request = parish.requests[Int(number) % parish.requests.size]
          exit_code = run_command("release p {request.id}").exit_code
          expect exit_code == if request.terms.promise.take() is none { 1 } else { 0 }
        }
      }

      expect_reports(book.plan(parish, today))
    }
  })
}
