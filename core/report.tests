test "a report counts the probes along each chain" {
  // Two chains of one entry and one of three take 1 + 1 + (1 + 2 + 3) probes to find five pages.
  report = Report.new(5, 160, [7, 2, 0, 1])
  expect report.longest_chain() == 3
  expect report.text() == """
    frames in use    5 of 5
    table bytes      160
    probes per hit   1.60
    probes per miss  0.50
    chain length     chains
               0          7  ##########################################
               1          2  ############
               2          0
               3          1  ######
    """
}

test "an empty table has no hits to average" {
  report = Report.new(1, 32, [2])
  expect report.probes_per_hit() is none and report.probes_per_miss() == 0.0
  expect report.text().contains("probes per hit   -\n")
}
