// The team's figures as a table, which can be sorted to plan who goes where.
import fields
import extra/data_table
import ./faces { shirt_of }
import ./game { Game }
import ./people { Person }
import ./session
import ./units { Unit }
import ./weighing

// The weight, load and strength are in the unit that's shown.
pub data Member {
  person: Person,
  name: Text,
  weight: Int,
  load: Int,
  strength: Int,
  stamina: Int,
  is_straining: Bool,
}

pub Member is fields.Fields

fn members(game: Game, unit: Unit) -> List<Member> {
  List.filled_by(game.team.size, i => {
    person = game.team[i].person
    Member {
      person,
      name: person.title,
      weight: unit.figure(person.weight),
      load: unit.figure(game.loads[i]),
      strength: unit.figure(person.strength),
      stamina: game.team[i].stamina,
      is_straining: person.is_strained_by(game.loads[i]),
    }
  })
}

pub view Roster() {
  live columns = [
    data_table.column("name", "Team"),
    data_table.column("weight", "Weight"),
    data_table.column("load", "Load"),
    data_table.column("strength", "Strength"),
    data_table.column("stamina", "Stamina"),
  ]
  live table =
    data_table.table(members(session.game, weighing.unit), member => member.name, @columns)

  <data_table.Table table={@table} label="The team" cards={false} class="roster">
    view cell(member, field) {
      match field {
        "name" => <Name person={member.person}/>
        "load" => <span class.straining={member.is_straining}>"{member.load}"</span>
        "stamina" => <span class.straining={member.stamina == 0}>
          "{member.stamina}/{member.person.stamina}"
        </span>
        else => "{@table.cell_text(member, field)}"
      }
    }
  </data_table.Table>
}

view Name(person: Person) {
  <button
    class="plain member"
    class.in-trouble={session.harms.any(harm => harm.person == person)}
    aria-label="Pick {person.title}"
    aria-pressed={session.selected == person}
    on.click={session.select(person)}
  >
    <span class="swatch" style.background-color={shirt_of(person)}></span>
    {person.title}
  </button>
}
