// What `list` prints.
import server/scenarios { CommandResult, run_command }
import /src/earlier { plan_file, slim_plan }
import /src/main { with_mailbox }
import /src/samples { archive, message, words }

test "a list has a line for each message" with scenarios {
  with_mailbox(archive().join(""), () => {
    expect run_command("list in") == CommandResult {
      stdout: """
        1\t2009-12-31\t2586\twhole\tAnn <ann@example.org>\tPlan
        2\t2010-01-01\t5189\twhole\tJürgen <j@example.org>\tÜbersicht and costs
        3\t2009-06-15\t2702\tsigned\tBob <bob@example.org>\tAgreed
        4\t-\t3113\twhole\tcat@example.org\t-
        5\t2009-03-02\t2747\tdefective\tcat@example.org\tCut short
        6\t2011-04-05\t2776\twhole\tZoë <zoe@example.org>\tNew costs

        """,
    }
  })
}

test "a size leaves out just the blank line that ends the message" with scenarios {
  (ending, size) = each(("", 11), ("\n", 11), ("\r\n", 11), ("\n\n", 12), ("\r\n\n", 13))
  with_mailbox("From a\n\nHi\n{ending}".repeat(2), () => {
    expect run_command("list in").stdout == "1\t-\t{size}\twhole\t-\t-\n2\t-\t{size}\twhole\t-\t-\n"
  })
}

test "a message on which the reader fails is listed with its headers" with scenarios {
  mail = message("Content-ID: {"x".repeat(5001)}\n{words}")
  with_mailbox(mail, () => {
    expect run_command("list in")
      == CommandResult { stdout: "1\t-\t{mail.size}\tdefective\tann@example.org\tHi\n" }
  })
}

test "a slim message's notes are listed after it, unless they can't be read" with scenarios {
  with_mailbox(slim_plan.replace("Notes: 1", "Notes: 2") + slim_plan, () => {
    expect run_command("list in") == CommandResult {
      stdout: """
        1\t-\t897\tslim\toffice@example.org\tPlan
        2\t-\t897\tslim\toffice@example.org\tPlan
        2.1\tplan.csv\t{plan_file}

        """,
    }
  })
}
