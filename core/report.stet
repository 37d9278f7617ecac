// Measurements of a frame table, and of what's beside it. A probe is the reading of one entry,
// after the lookup's one anchor.

import ./frames { FrameTable }

// Running totals. A page is new when it gets a frame without coming in from swap.
pub data Totals { new_pages: Int = 0, pages_in: Int = 0, pages_out: Int = 0 }

pub data Paging {
  swap_pages: Int = 0,
  swap_in_use: Int = 0,
  pinned_pages: Int = 0,
  totals: Totals = Totals {},
  // Swap's table, its slots' block numbers, and the clock.
  bytes: Int = 0,
}

pub type Report {
  pub readonly frame_count: Size,
  // The entries, their links and the hash anchors.
  pub readonly table_bytes: Int,
  // Item n is the number of chains that have n entries. It ends at the longest chain.
  pub readonly chains_by_length: List<Int>,
  pub readonly tlb_bytes: Int,
  pub readonly paging: Paging,
} where chains_by_length.size >= 1

pub fn measure(frame_table: FrameTable, tlb_bytes: Int, paging: Paging) -> Report {
  Report {
    frame_count: frame_table.frame_count(),
    table_bytes: frame_table.bytes(),
    chains_by_length: frame_table.chains_by_length(),
    tlb_bytes,
    paging,
  }
}

pub fn Report.frames_in_use(self) -> Int { @sum_over_chains(length => length) }

// No lookup takes more probes than this.
pub fn Report.longest_chain(self) -> Int { @chains_by_length.size - 1 }

// The mean over all resident pages, or none if there are none.
pub fn Report.probes_per_hit(self) -> F64? {
  hits = @frames_in_use()
  if hits == 0 { return none }
  F64(@sum_over_chains(length => length * (length + 1) / 2)) / F64(hits)
}

// The mean for a page that isn't resident, and is as likely to hash to one chain as to another.
pub fn Report.probes_per_miss(self) -> F64 { F64(@frames_in_use()) / F64(@chains_by_length.sum()) }

fn Report.sum_over_chains(self, of_length: fn(Int) -> Int) -> Int {
  var total = 0
  for length, chains in @chains_by_length { total += chains * of_length(length) }
  total
}

// The width of a bar that stands for all the chains.
const full_bar = 60

pub Report is Shown {
  fn text(self) -> Text {
    per_hit = if @probes_per_hit() is some(mean) { mean.to_fixed(2) } else { "-" }
    var lines: List<Text> = [
      "frames in use    {@frames_in_use().with_commas()} of {@frame_count.with_commas()}",
      "table bytes      {@table_bytes.with_commas()}",
      "probes per hit   {per_hit}",
      "probes per miss  {@probes_per_miss().to_fixed(2)}",
      "chain length     chains",
    ]

    all_chains = @chains_by_length.sum()
    for length, chains in @chains_by_length {
      bar = "#".repeat((chains * full_bar).ceil_div(all_chains))
      row = "{length.text().pad_start(12)} {chains.with_commas().pad_start(10)}  {bar}"
      lines.push(row.trim_end())
    }

    lines.append([
      "swap in use      {@paging.swap_in_use.with_commas()} of {@paging.swap_pages.with_commas()}",
      "pinned pages     {@paging.pinned_pages.with_commas()}",
      "new pages        {@paging.totals.new_pages.with_commas()}",
      "pages in         {@paging.totals.pages_in.with_commas()}",
      "pages out        {@paging.totals.pages_out.with_commas()}",
      "TLB bytes        {@tlb_bytes.with_commas()}",
      "paging bytes     {@paging.bytes.with_commas()}",
    ])

    lines.join("\n")
  }
}
