// The fields that a bus can still reach in time, as a table to send it from.
import fields { Fields }
import extra/data_table
import ../game
import ../picking
import ../playing
import ../rules/day { Day }
import ../rules/plan { Plan, Verdict }
import ../words

data Choice {
  field: Size,
  name: Text,
  note: Text,
  verdict: Verdict,
  clear: Int,
  dark: Int,
  worth: Int,
}

Choice is Fields

// These leave room for a scroll bar in the desk.
const columns = [
  data_table.column("name", "Field", width: 147),
  data_table.column("clear", "Clear", width: 62, numeric: true),
  data_table.column("dark", "Dark", width: 60, numeric: true),
  data_table.column("worth", "Worth", width: 68, numeric: true),
]

// The bus's own field is always listed, so that there's something to compare the others with.
fn choices_for(day: Day, group: Size) -> List<Choice> {
  var choices = List<Choice>()
  for field in day.world.atlas.fields() {
    plan = day.plan(group, field)
    verdict = plan.verdict(day.now())
    if verdict == :too_late and field != day.fleet.buses[group].destination { continue }
    choices.push(Choice {
      field,
      name: day.world.atlas.places[field].name,
      note: note_on(plan, verdict, day.refusal(group, field) is none),
      verdict,
      clear: words.percent(plan.chance),
      dark: plan.darkness.length(),
      worth: plan.expected(),
    })
  }

  choices
}

fn note_on(plan: Plan, verdict: Verdict, can_hold: Bool) -> Text {
  spaces = "{plan.free_spaces()} free"
  match verdict {
    :in_time | :tight => "{words.wait(max(plan.margin(), 0))} spare · {spaces}"
    :partly_late => "{words.wait(-plan.margin())} late · {spaces}"
    :too_late => "Too late"
    :full if can_hold => "No room unless held"
    :full => "No room"
  }
}

pub view Choices(group: Size) {
  live choices = choices_for(game.day, group)
  live table = data_table.table(
    @choices,
    choice => "{choice.field}",
    columns,
    default_sort: "-worth",
    is_paged: false,
  )

  <data_table.Table table={@table} label="Fields for bus {group + 1}" cards={false} class="choices">
    view row(index, row) {
      <data_table.TableRow
        table={@table}
        index={index}
        row={row}
        cell={ChoiceCell}
        on.pointerenter={picking.consider(row.record.field)}
        on.pointerleave={picking.consider(none)}
      />
    }
  </data_table.Table>
}

view ChoiceCell(choice: Choice, column: Text) {
  match column {
    "name" => <SendButton choice={choice}/>
    "clear" => "{choice.clear}%"
    "dark" => "{choice.dark} s"
    else => <strong>"{choice.worth} s"</strong>
  }
}

view SendButton(choice: Choice) {
  group = picking.steered else return

  <button
    class="plain row-link"
    aria-label="Send to {choice.name}"
    aria-current={game.day.fleet.buses[group].destination == choice.field}
    on.click={playing.send(group, choice.field)}
    on.focus={picking.consider(choice.field)}
    on.blur={picking.consider(none)}
  >
    <span class="name">{choice.name}</span>
    <small class="verdict-{choice.verdict.name}">{choice.note}</small>
  </button>
}
