// Those who are overdue, and a manager's note on one of them.
import icons { Icon }
import extra/data_table
import widgets/dialog
import widgets/toasts
import ../../src/overdue { Absentee }
import ./wording

// The rows stay in the server's order.
pub view OverdueList(absentees: List<Absentee>) {
  live columns = [
    data_table.column("visitor", "Visitor", sortable: false),
    data_table.column("email", "Email", sortable: false),
    data_table.column("last_check_in.date", "Last check-in", sortable: false, cell_class: "wrap"),
    data_table.column("unanswered", "Unanswered since", sortable: false, cell_class: "wrap"),
    data_table.actions_column("Note", width: 130),
  ]
  live table = data_table.table(absentees, it => it.id, @columns)

  <section id="overdue" class="card stack">
    <h2 class="row danger"><Icon name={icons.siren}/>"Overdue"</h2>
    <data_table.Table table={@table} label="Overdue visitors">
      view cell(it, field) {
        match field {
          "visitor" => <a href="/itineraries/{it.id}">{it.visitor}</a>
          "last_check_in.date" => if it.last_check_in is some(made) {
            "{made.place_name}, {wording.day(made.date)}"
          } else {
            "None"
          }
          "unanswered" => "{it.place}, {wording.day(it.unanswered)}"
          "actions" => <NoteButton id={it.id} visitor={it.visitor} class="small"/>
          else => "{@table.cell_text(it, field)}"
        }
      }
    </data_table.Table>
    if @table.page_count > 1 { <data_table.Footer table={@table}/> }
  </section>
}

pub view NoteButton(id: Str, visitor: Str, ...button) {
  var is_writing = false

  <button aria-label="Write a note on {visitor}" on.click={@is_writing = true} ...>
    "Write a note…"
  </button>
  if @is_writing {
    <dialog.Dialog aria-label="A note on {visitor}" on.close={@is_writing = false}>
      <form
        key={id}
        on.submit={
          await Server.overdue.write_note(id, form)
          toasts.show("Your note is in {visitor}'s history.", kind: :success)
          @is_writing = false
        }
      >
        <h2>"A note on {visitor}"</h2>
        <p>"They can read it in the history. It takes them off the list until 10:00 tomorrow."</p>
        <label>"What do you know?" <textarea name="note" required autofocus></textarea></label>
        <label><input name="stops_watching" type="checkbox"/> "Stop watching"</label>
        <small>"They then stay off the list until their next approval or check-in."</small>
        <footer>
          <button class="primary">"Save the note"</button>
          <button type="button" on.click={@is_writing = false}>"Cancel"</button>
        </footer>
      </form>
    </dialog.Dialog>
  }
}
