// The sheet's daily plan.
import fields
import locale
import time { Date }
import extra/data_table { column }
import ../rules/estimate { Estimate }
import ../rules/plan { PlanItem, daily_plan }
import ../rules/wording/working

type Kind = day | holiday | due | left_out

// A row that isn't a day has only a note, across the table.
data PlanRow { id: Int, kind: Kind, date: Text = "", shirts: Int = 0, total: Int = 0, note: Text }

PlanRow is fields.Fields

fn row_for(id: Int, item: PlanItem) -> PlanRow {
  match item {
    :day(day) => PlanRow {
      id,
      kind: :day,
      date: if day.date is some(date) {
        locale.date(date)
      } else {
        "Day {day.number.with_commas()}"
      },
      shirts: day.shirts,
      total: day.total,
      note: if day.share is some(share) { "learning, {share}%" } else { "" },
    }
    :holiday(holiday) => PlanRow {
      id,
      kind: :holiday,
      note: working.holiday_title(holiday, it => locale.date(it)),
    }
    :due(date) => PlanRow { id, kind: :due, note: "Sewing due on {locale.date(date)}" }
    :left_out(days) => PlanRow {
      id,
      kind: :left_out,
      note: "{days.with_noun("working day is", "working days are")} left out",
    }
  }
}

pub view DailyPlan(estimate: Estimate, start: Date) {
  live items = daily_plan(estimate, start)
  live columns = [
    column("date", "Date", sortable: false),
    column("shirts", "Shirts", sortable: false, numeric: true),
    column("total", "Total so far", sortable: false, numeric: true),
  ]

  // One page has room for 61 days, 20 holidays and the two other rows, so that all are printed.
  live table = data_table.table(
    List.filled_by(@items.size, at => row_for(at, @items[at])),
    row => "{row.id}",
    @columns,
    data_table.Query { page_size: 100 },
  )

  <data_table.Table table={@table} label="Daily plan" cards={false} class="plan">
    view row(index, row) {
      if row.record.kind == :day {
        <data_table.TableRow table={@table} index={index} row={row} cell={DayCell}/>
      } else {
        <tr class="note-{row.record.kind.name}"><td colspan="3">{row.record.note}</td></tr>
      }
    }
  </data_table.Table>
}

view DayCell(row: PlanRow, field: Text) {
  match field {
    "shirts" => "{row.shirts.with_commas()}"
    "total" => "{row.total.with_commas()}"
    else => {
      {row.date}
      if row.note != "" { " " <small>{row.note}</small> }
    }
  }
}
