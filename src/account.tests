import ./contract
import ./lines { Invalid }
import ./samples { account_from, contract_with }

fn read_with_rain(text: Str) -> Account {
  read(contract.read(contract_with("turn time: 1h\nexception: heavy rain, 0%, always")), text)
}

test "events may come in any order, and the notice starts the clock" {
  found = read_with_rain("""
    1970-01-03 00:00 completed
    1970-01-01 10:00 to 1970-01-02 01:00  Work
    1970-01-01 09:00 to 24:00  heavy  rain  # deck log
    1970-01-01 02:00 notice
    """)

  expect found.notice == 120
  expect (found.clock_start(), found.completed()) == (180, 2880)
  expect found.marks == [
    Mark { fact: :work, span: Span { start: 600, end: 1500 } },
    Mark { fact: :cause("heavy rain"), span: Span { start: 540, end: 1440 } },
    Mark { fact: :waiting, span: Span { start: earliest, end: 180 } },
    Mark { fact: :completed, span: Span { start: 2880, end: latest } },
  ]
}

test "an account needs a notice, and a completion that follows it" {
  expect read_with_rain("") fails invalid("there's no notice")
  expect read_with_rain("1970-01-01 08:00 notice") fails invalid("there's no 'completed' line")
  expect read_with_rain("1970-01-01 08:00 notice\n1970-01-01 07:59 completed") fails Invalid {
    message: "loading is completed before the notice",
    line_number: 2,
  }
}

test "of several mistakes, the notice's is refused first, and then the completion's" {
  work = "1970-01-01 10:00 to 12:00 work\n"
  early = work + account_from("1970-01-01 08:00", "1970-01-01 07:00")
  twice = early + "1970-01-01 09:00 completed\n"
  expect read_with_rain(twice + "1970-01-01 08:01 notice") fails Invalid { line_number: 5, .. }
  expect read_with_rain(twice) fails Invalid {
    message: "loading is completed twice",
    line_number: 4,
  }

  expect read_with_rain(early) fails Invalid { line_number: 3, .. }
  expect read_with_rain(early.replace("07:00", "11:00")) fails Invalid {
    message: "work goes on after loading is completed",
    line_number: 1,
  }
}

test "a line that can't be understood is refused, with its number" {
  line = each(
    "work",
    "1970-01-01 10:00",
    "1970-01-01 10:00 to",
    "1970-01-01 10:00 to 11:00",
    "1970-01-01 10:00 work",
    "1970-01-01 10:00 to 10:00 work",
    "1970-01-01 22:00 to 02:00 work",
    "1970-01-01 10:00 to 11:00 rian",
    "1970-01-01 10:00 to 11:00 notice",
    "1970-01-02 10:00 to 1970-01-03 00:01 work",
    "1970-01-04 00:00 completed",
  )
  text = account_from("1970-01-01 08:00", "1970-01-03 00:00") + line
  expect read_with_rain(text) fails Invalid { line_number: 3, .. }
}

// There are few hours, so that lines often share one.
type Hour = Int where 0 <= it < 4
type Kind = notice | completed | work | rain

fn line_at(kind: Kind, hour: Int) -> (Text, Event) {
  at = "1970-01-01 0{hour}:00"
  span = Span { start: hour * 60, end: hour * 60 + 30 }
  match kind {
    :notice => ("{at} notice", :notice(span.start))
    :completed => ("{at} completed", :completed(span.start))
    :work => ("{at} to 0{hour}:30 work", :lasting(Mark { fact: :work, span }))
    :rain => ("{at} to 0{hour}:30 heavy rain", :lasting(Mark { fact: :cause("heavy rain"), span }))
  }
}

test "an account has what each of its lines says, or else it's refused" (
  notice: Hour,
  more: List<(Kind, Hour)>,
) {
  var given = [line_at(:notice, notice)] + more.map(((kind, hour)) => line_at(kind, hour))
  if not more.any(((kind, _)) => kind is :completed) { given.push(line_at(:completed, 4)) }
  found = read_with_rain(given.map(line => line.0).join("\n")) catch e {
    expect e.line_number is not none
    return
  }

  for (_, event) in given {
    match event {
      :notice(at) => expect (found.notice, found.clock_start()) == (at, at + 60)
      :completed(at) => expect found.completed() == at
      :lasting(mark) => expect found.marks.has(mark)
    }
  }
}

test "notices have to share a minute, even if they'd start the clock together" (
  first: Hour,
  others: List<Hour>,
) {
  terms = contract.read(contract_with("office hours: Mon-Sun 08:00 to 17:00"))
  notices = ([first] + others).map(minute => "1970-01-01 00:0{minute} notice\n").join("")
  text = "1970-01-02 00:00 completed\n{notices}"
  if others.find_where(minute => minute != first) is some(index) {
    expect read(terms, text) fails Invalid {
      message: "this notice differs from the one on line 2: "
        + "keep the one that this side relies on, and make the others comments",
      line_number: index + 3,
    }
  } else {
    expect read(terms, text).notice == first
  }
}
