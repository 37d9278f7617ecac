test "a report counts the probes along each chain" {
  // Two chains of one entry and one of three take 1 + 1 + (1 + 2 + 3) probes to find five pages.
  report = Report {
    frame_count: 5,
    table_bytes: 160,
    chains_by_length: [7, 2, 0, 1],
    tlb_bytes: 88,
    paging: Paging {
      swap_pages: 2000,
      swap_in_use: 1500,
      pinned_pages: 3,
      totals: Totals { new_pages: 1505, pages_in: 30, pages_out: 1530 },
      bytes: 72_045,
    },
  }

  expect report.longest_chain() == 3
  expect report.text() == """
    frames in use    5 of 5
    table bytes      160
    probes per hit   1.60
    probes per miss  0.50
    chain length     chains
               0          7  ##########################################
               1          2  ############
               2          0
               3          1  ######
    swap in use      1,500 of 2,000
    pinned pages     3
    new pages        1,505
    pages in         30
    pages out        1,530
    TLB bytes        88
    paging bytes     72,045
    """
}

test "an empty table has no hits to average" {
  report = measure(FrameTable.new(1, 0), 0, Paging {})
  expect report.probes_per_hit() is none and report.probes_per_miss() == 0.0
  expect report.text().contains("probes per hit   -\n")
}
