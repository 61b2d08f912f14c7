// The panel that lists the loaves.
import icons { Icon }
import locale
import storage
import widgets/dialog
import ./loaf { Label }
import ./outing
import ./shelf

type Listing = unread | refused | found(List<Label>)

pub view ShelfList() {
  var listing = Listing.unread
  var outside_changes = 0
  live other_tabs = storage.watch(shelf.folder, on.outside_change: @outside_changes += 1)

  task read_shelf {
    restart on shelf.changes, @outside_changes

    @listing = if await shelf.labels() is some(labels) { :found(labels) } else { :refused }
  }

  <dialog.Sheet side={:right} class="shelf" aria-label="Shelf" on.close={outing.go_to(:today)}>
    <div>
      <header>
        <h2>"Your loaves"</h2>
        <button type="button" on.click={outing.go_to(:today)}>"Back to today"</button>
      </header>
      match @listing {
        :unread => {}
        :refused => <p>"This browser won't open the shelf."</p>
        :found(labels) if labels.is_empty() => {
          <p>"The shelf is empty. When the van reaches the island, your loaf is kept here."</p>
        }
        :found(labels) => {
          <ul tabindex="-1">
            for label in labels row_height 170 { <Row label={label}/> }
          </ul>
        }
      }
    </div>
  </dialog.Sheet>
}

type Sight = unread | unreadable | picture(File)

// A long shelf only draws the rows that are near the window, so only those loaves are read.
view Row(label: Label) {
  var sight = Sight.unread
  var is_stuck = false

  task read_loaf {
    @sight = if await shelf.picture_of(label) is some(file) { :picture(file) } else { :unreadable }
  }

  action visit() {
    skip if running

    match await shelf.fetch(label) {
      // The person may have gone elsewhere meanwhile.
      some(loaf) => if outing.place is :shelf { outing.go_to(:visit(loaf)) }
      none => @sight = :unreadable
    }
  }

  action throw_away() {
    skip if running

    detail = "The loaf of {locale.date_time(label.arrival)} will be gone for good."
    is_sure = await dialog.confirm(
      "Throw this loaf away?",
      detail: detail,
      accept: "Throw away",
      decline: "Keep it",
      is_destructive: true,
    )
    if is_sure { @is_stuck = not await shelf.remove(label) }
  }

  <li class="loaf">
    if @sight is :unreadable {
      <p class="portrait">"This loaf can't be read."</p>
    } else {
      <button
        type="button"
        class="portrait"
        aria-label="Visit"
        aria-describedby="arrival-{label.id}"
        aria-busy={visit.running}
        on.click={visit()}
      >
        if @sight is :picture(file) { <img file={file} alt=""/> }
      </button>
    }
    <time id="arrival-{label.id}">{locale.date_time(label.arrival)}</time>
    <button
      type="button"
      class="ghost small"
      aria-describedby="arrival-{label.id}"
      on.click={throw_away()}
    >
      <Icon name={icons.trash}/>
      "Throw away"
    </button>
    if @is_stuck { <p role="alert">"The browser wouldn't let it go."</p> }
  </li>
}
