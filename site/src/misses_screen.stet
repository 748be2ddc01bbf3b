// The moderators' report on the threads that people fail to find.
import extra/data_table
import widgets/relative_time { RelativeTime }
import ../../src/misses { HardToFind, Period }
import ./layout { Shell }
import ./title_views { ThreadLink }

table period_name(period: Period) -> Str {
  :week  => "7 days"
  :month => "30 days"
  :ever  => "All time"
}

view MissesScreen(edit period: Period = :month) at "/hard-to-find" in Shell {
  live rows = await Server.misses.hard_to_find(@period)
  live most_missed = @rows.map(row => row.missed_by).max() else 1
  live columns = [
    data_table.column("title", "Thread", cell_class: "wrap"),
    data_table.column("missed_by", "Missed by"),
    data_table.column("found_by", "Found by"),
    data_table.column("duplicates", "Duplicates"),
    data_table.column("failed_searches", "Failed searches"),
    data_table.column("extra_titles", "Extra titles"),
    data_table.column("last_missed_at", "Last missed"),
  ]
  live table = data_table.table(@rows, row => "{row.id}", @columns, default_sort: "-missed_by")

  <title>"Hard to find"</title>
  <header>
    <hgroup>
      <h1>"Hard to find"</h1>
      <p>"The threads that people needed and didn't reach. They may want a clearer title."</p>
    </hgroup>
    <div class="segmented" role="group" aria-label="Period">
      for choice in Period.all {
        <button aria-pressed={choice == @period} on.click={@period = choice}>
          {period_name(choice)}
        </button>
      }
    </div>
  </header>
  <data_table.Table
    table={@table}
    label="Threads that people missed"
    empty="Nobody is known to have missed a thread in this period."
  >
    view cell(row, field) {
      match field {
        "title" => <ThreadLink class="thread-title" id={row.id} title={row.title}/>
        "missed_by" => <MissBar row={row} most={@most_missed}/>
        "last_missed_at" => <RelativeTime at={row.last_missed_at} is_past={true}/>
        else => "{@table.cell_text(row, field)}"
      }
    }
  </data_table.Table>
  if @rows.size > 10 { <data_table.Footer table={@table}/> }
  <p class="muted">
    "Someone has missed a thread if they posted a duplicate of it, or if it solved their problem although the search didn't list it for their words. Each person counts once."
  </p>
}

view MissBar(row: HardToFind, most: Int) {
  <span class="miss-bar">
    <meter aria-hidden="true" max={most} value={row.missed_by}></meter>
    <strong>{row.missed_by}</strong>
  </span>
}
