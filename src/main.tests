import server/scenarios { run_command }

with scenarios

test "the server doesn't start if one person has both roles" {
  scenarios.run(main, autostart: false, () => {
    officers = each("ann:other-token-0123456789", "otto:ann-token-0123456789")
    ended = run_command("ANALYST_TOKENS=ann:ann-token-0123456789 OFFICER_TOKENS={officers}")
    expect ended.exit_code == 2
  })
}
