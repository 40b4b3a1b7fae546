// The staff's list of buyers, and the form that adds one.
import icons { Icon }
import locale
import router
import extra/data_table { DataTable }
import widgets/dialog
import ../../src/buyers { Progress }
import ./layout { Field }

table label_of(progress: Progress) -> Str {
  :needs_offers => "Needs offers"
  :deciding     => "Deciding"
  :accepted     => "Accepted"
}

const progress_options =
  Progress.all.map(it => data_table.FilterOption { value: it.name, label: label_of(it) })

pub view BuyerList() {
  live everyone = Server.buyers.list()
  live columns = [
    data_table.column("name", "Buyer"),
    data_table.column("email", "Email"),
    data_table.column("progress", "Progress", options: progress_options),
    data_table.column("added_at", "Added", searchable: false),
  ]
  live table = data_table.table(@everyone, buyer => buyer.id, @columns, default_sort: "name")
  var is_adding = false

  <title>"Buyers"</title>
  <header>
    <hgroup><h1>"Buyers"</h1><p>"Everyone who is thinking of moving in."</p></hgroup>
    <button class="primary" on.click={@is_adding = true}>
      <Icon name={icons.user_plus}/>"Add a buyer"
    </button>
  </header>
  <DataTable table={@table} label="Buyers" empty="Add a buyer, and then prepare their offers.">
    view cell(buyer, field) {
      match field {
        "name" => <a class="row-link" href="/buyers/{buyer.id}">{buyer.name}</a>
        "progress" => <span
          class="badge"
          class.success={buyer.progress is :accepted}
          class.warning={buyer.progress is :needs_offers}
        >
          {label_of(buyer.progress)}
        </span>
        "added_at" => "{locale.moment_date(buyer.added_at)}"
        else => "{@table.cell_text(buyer, field)}"
      }
    }
  </DataTable>
  if @is_adding { <NewBuyerDialog on.close={@is_adding = false}/> }
}

view NewBuyerDialog(on.close) {
  <dialog.Dialog aria-label="New buyer" on.close={on.close()}>
    <form
      on.submit={
        id = await Server.buyers.add(form)
        router.push("/buyers/{id}")
      }
    >
      <h2>"New buyer"</h2>
      <p class="muted">
        "If they have no account yet, we'll email them a link to choose a password."
      </p>
      <Field label="Their name" name="name" required autocomplete="off" autofocus/>
      <Field label="Their email" name="email" type="email" required autocomplete="off"/>
      <footer>
        <button class="primary">"Add buyer"</button>
        <button type="button" on.click={on.close()}>"Cancel"</button>
      </footer>
    </form>
  </dialog.Dialog>
}
