// The team's figures as a table, which can be sorted to plan who goes where.
import fields
import extra/data_table
import ./faces { shirt_of }
import ./game { Game }
import ./people { Person }
import ./session

pub data Member { person: Person, name: Text, weight: Int, load: Int, strength: Int, stamina: Int }
pub Member is fields.Fields

fn members(game: Game) -> List<Member> {
  List.filled_by(game.team.size, i => {
    person = game.team[i].person
    Member {
      person,
      name: person.title,
      weight: person.weight,
      load: game.loads[i],
      strength: person.strength,
      stamina: game.team[i].stamina,
    }
  })
}

pub view Roster() {
  live columns = [
    data_table.column("name", "Team"),
    data_table.column("weight", "Weight"),
    data_table.column("load", "Load"),
    data_table.column("strength", "Strength"),
    data_table.column("stamina", "Stamina"),
  ]
  live table = data_table.table(members(session.game), member => member.name, @columns)

  <data_table.Table table={@table} label="The team" cards={false} class="roster">
    view cell(member, field) {
      match field {
        "name" => <Name person={member.person}/>
        "load" => <span class.straining={member.load > member.person.easy_load()}>
          "{member.load}"
        </span>
        "stamina" => <span class.straining={member.stamina == 0}>
          "{member.stamina}/{member.person.stamina}"
        </span>
        else => "{@table.cell_text(member, field)}"
      }
    }
  </data_table.Table>
}

view Name(person: Person) {
  <button
    class="plain member"
    class.in-trouble={session.harms.any(harm => harm.person == person)}
    aria-label="Pick {person.title}"
    aria-pressed={session.selected == person}
    on.click={session.select(person)}
  >
    <span class="swatch" style.background-color={shirt_of(person)}></span>
    {person.title}
  </button>
}
