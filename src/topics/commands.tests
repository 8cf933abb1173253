// The commands for the house, the buses, the samples and help, and slips in typing them.
import server/scenarios
import ../main { with_tool }
import ../session { Session }
import ../test_helpers/program_runner { all_words, exact_output, words_after }
import ../test_helpers/session_driver { drawn_from, reply, under_way }
import ../test_helpers/shared_inputs { staircase }

test "a command needs a drawing" with scenarios {
  with_tool(() => {
    expect all_words(each("fewer", "house 3", "usual", "tickets"))
      .contains("haven't drawn anything")
  })
}

test "the house can be moved and put back" with scenarios {
  with_tool(() => {
    expect all_words("1 5 3 4\nMove the house to 3.5").contains("4 down to 3.5:")
    expect all_words("1 5 3 4\nhouse 3.5\nhouse").count("the house is at 1,") == 2
    expect all_words("1 5 3 4\nhouse up").contains(`"up" isn't a number`)
  })
}

test "there are other ways to ask for the house" with scenarios {
  with_tool(() => {
    expect exact_output("1 4 1 7 3 6\n\nhouse at 4\nput the house at 3\n")
      == exact_output("1 4 1 7 3 6\n\nhouse 4\nhouse 3\n")

    (words, before) = (each("house at", "Put the house at"), each("", "1 4 1 7 3 6\n"))
    place = each("4", "-$1,200.5", "up")
    expect exact_output("{before}{words} {place}") == exact_output("{before}house {place}")
  })
}

test "he takes fewer buses until he can't, and can go back" with scenarios {
  with_tool(() => {
    text = all_words("{staircase}fewer\nfewer changes\nfewer\nusual")
    expect text.count("with 2 changes") == 2 and text.count("with 1 change.") == 1
    expect text.contains("with no changes") and text.contains("it's only one bus")
    expect all_words("1 4 1 7 3 6\nfewer").contains("can't do it with fewer than 1 change.")
    expect all_words("1 2\nfewer").contains("no buses home at all")
    expect all_words("1 1\nfewer").contains("he isn't taking any buses")
  })
}

test "i'm told why a trip of no buses or one can't have fewer" with scenarios {
  with_tool(() => {
    (stuck, one_bus) = ("1 5 3 4\n", "1 5 3 4\nfewer\ntickets\nmove the house to 3\n")
    expect words_after(stuck, "fewer\ntickets", "--width 60")
      == "there are no buses home at all. he is still looking at you. he hasn't got any tickets."
    expect all_words(one_bus, "--width 60").contains("4 down to 3: got on before number 2, off at")
    expect words_after(one_bus, "fewer", "--width 60")
      == "it's only one bus. he doesn't change at all."
    expect words_after("{one_bus}fewer\n", "house 4", "--width 60")
      .ends_with("he is home already. he just likes the bus stop.")
  })
}

test "tickets lists every bus" with scenarios {
  with_tool(() => {
    expect all_words("0 1 0 2 1 3 2 4 3 5 4 6 5 7 6 8 7 9 8 9\ntickets").count("4 down to 3:") == 1
    expect all_words("1 2\ntickets").contains("hasn't got any tickets")
  })
}

test "a trip of nine buses has six captions and nine tickets" with scenarios {
  with_tool(() => {
    zigzag = "0 1 0 2 1 3 2 4 3 5 4 6 5 7 6 8 7 9 8 9\n"
    page = all_words(zigzag)
    expect page.count("he took") == 6
    expect page.contains(`then 3 more buses. my hand hurts. say "tickets" to see them all. 9. then`)

    text = words_after(zigzag, "tickets\nfewer")
    expect text.count("he took") == 9
    expect text.ends_with("i tried all the ways. he can't do it with fewer than 8 changes.")
  })
}

test "the samples show a trip, fewer changes and a wait" with scenarios {
  with_tool(() => {
    savings = all_words("sample\nfewer")
    expect savings.contains("he took last March again. he was the only one on it.")
    expect savings.contains("with 3 changes") and savings.contains("with 2 changes")
    expect all_words("sample sleep").contains("then he was home")
    expect all_words("sample tall").contains("he is looking at you")
    expect not all_words("sample\nsample sleep\nsample tall").contains("skipped")
  })
}

test "usual undoes fewer on the sample, and nothing is heard after quit" with scenarios {
  with_tool(() => {
    about = "this is somebody's savings. last March the boiler broke."
    expect words_after("help\n", "fewer")
      == "i haven't drawn anything yet. paste some numbers first."

    before = "help\nfewer\nsample\n"
    expect words_after(before, "fewer changes please")
      .contains("2. then he took November 2024 to May 2025 again. he paid with a crumb.")
    expect "{about} {words_after("{before}fewer changes please\n", "usual\nquit\n1 2 3\n")}"
      == "{words_after("", "sample")} bye. the pigeon says nothing."
  })
}

test "help lists a table's commands, and fits the narrowest picture" with scenarios {
  with_tool(() => {
    text = exact_output("help", "--width 60")
    expect text.contains(each("column ", "add up from", "day first", "month first"))
    expect text.lines().all(line => line.size <= 60)
  })
}

test "help lists also" with scenarios {
  with_tool(() => { expect all_words("help").contains("also 2026-04: 50") })
}

test "a slip doesn't wipe my drawing" with scenarios {
  with_tool(() => {
    before = exact_output("1 4 1 7 3 6\n\n")
    with_tickets = exact_output("1 4 1 7 3 6\n\ntickets\n")
    remark = " that's only one number, so i kept the old picture. you can say \"help\".\n"
    expect exact_output("1 4 1 7 3 6\n\nhous 4\ntickets\n")
      == before + remark + with_tickets[before.size..]
  })
}

test "two slips are a paste" { expect drawn_from("1 2 3\n\nhous 4\nhous 4") == "4 4" }

test "a lone number is only drawn if nothing else has been" {
  lines = each("4", "hous 4", "1,200", "Savings 2026", "naps\n4\nn/a").lines().map(line => "{line}")
  var talk = under_way(), fresh = Session(80)
  expect reply(edit talk, lines).contains("that's only one number") and talk == under_way()
  expect reply(edit fresh, lines).contains("i drew your 1 number.")
  expect reply(edit fresh, ["5"]).contains("that's only one number")
}

test "one line of several numbers still replaces the drawing" {
  var talk = under_way()
  expect reply(edit talk, [each("7,5", "120,135,150")]).contains("i drew your")
}
