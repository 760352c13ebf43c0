// The book's three tables. Each row leads to that person's card.
import locale
import extra/data_table { DataTable, column }
import ../../src/cards { FormerRow }
import ../../src/peg { Choice }
import ../../src/renewals { MemberRow }
import ../../src/waiting { WaitingRow }
import ./words { choice_words }

pub view MembersTable(rows: List<MemberRow>) {
  live choices =
    Choice.all.map(it => data_table.FilterOption { value: it.name, label: choice_words(it) })
  live columns = [
    column("name", "Name"),
    column("peg", "Peg"),
    column("choice", "This winter", options: @choices[..]),
    column("borrower", "Lent to"),
    column("phone", "Phone", sortable: false),
  ]
  live table = data_table.table(rows, row => row.id, @columns, default_sort: "peg")

  <DataTable table={@table} label="Members" empty="There are no members in the book yet.">
    view cell(row, field) {
      match field {
        "name" => <CardLink id={row.id} name={row.name}/>
        "choice" => <span class="badge tinted tint-{row.choice.name}">
          {choice_words(row.choice)}
        </span>
        else => "{@table.cell_text(row, field)}"
      }
    }
  </DataTable>
}

pub view WaitingTable(rows: List<WaitingRow>) {
  live columns = [
    column("name", "Name"),
    column("position", "Position"),
    column("applied_on", "Waiting since"),
    column("winters_borrowed", "Winters borrowed"),
    column("borrowed_before", "Before this book"),
    column("borrowed_peg", "This winter"),
    column("phone", "Phone", sortable: false),
  ]
  live table = data_table.table(rows, row => row.id, @columns, default_sort: "position")

  <DataTable table={@table} label="Waiting list" empty="Nobody is waiting.">
    view cell(row, field) {
      match field {
        "name" => <CardLink id={row.id} name={row.name}/>
        "applied_on" => "{locale.date(row.applied_on)}"
        "borrowed_before" => if row.borrowed_before { <span class="badge">"Borrowed"</span> }
        "borrowed_peg" => if row.borrowed_peg is some(peg) {
          <span class="badge tinted tint-winter">"On peg {peg}"</span>
        }
        else => "{@table.cell_text(row, field)}"
      }
    }
  </DataTable>
}

pub view FormerTable(rows: List<FormerRow>) {
  live columns = [column("name", "Name"), column("phone", "Phone", sortable: false)]
  live table = data_table.table(rows, row => row.id, @columns, default_sort: "name")

  <DataTable table={@table} label="Former members and applicants" empty="Nobody has left.">
    view cell(row, field) {
      if field == "name" {
        <CardLink id={row.id} name={row.name}/>
      } else {
        "{@table.cell_text(row, field)}"
      }
    }
  </DataTable>
}

view CardLink(id: Str, name: Str) { <a class="row-link" href="/book/{id}">{name}</a> }
