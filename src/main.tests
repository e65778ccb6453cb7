// These tests run the real main on a simulated machine.
import server/scenarios { CommandResult, run_command }

const sample_quote: [u8] = embed "../sample/quote.json"

fn with_tool(scene: fn()) {
  quote_text = sample_quote.utf8_lossy()
  scenarios.run(main, autostart: false, files: [("quote", quote_text), ("empty", "")], scene)
}

test "the sample quote is read" with scenarios {
  with_tool(() => {
    expect run_command("quote") == CommandResult { stdout: "10 sentences\n" }
  })
}

test "a file that's missing exits with 2, and one that's invalid with 1" with scenarios {
  with_tool(() => {
    expect run_command("x")
      == CommandResult { exit_code: 2, stderr: "discount-cost: \"x\": no such file or folder\n" }
    expect run_command("empty").exit_code == 1
  })
}
