// Which of the page's dialogs are open. A link's offer is open for as long as its link is in the
// address bar.
import widgets/dialog
import ./cabinet { Cabinet }
import ./composer { Composer }
import ./help { Help }
import ./offer { Offer }

var shows_help = false
var shows_composer = false

// A browser has the dialog that was opened last in front, and no other way to raise one. The shelf
// may be open behind an offer, so each opening has a number, and a new number draws it afresh.
var shelf_opening: Int? = none

pub fn open_help() { @shows_help = true }
pub fn open_composer() { @shows_composer = true }
pub fn open_shelf() { @shelf_opening = (@shelf_opening else 0) + 1 }

pub view Dialogs() {
  if @shows_help { <Help on.close={@shows_help = false}/> }
  if @shows_composer { <Composer on.close={@shows_composer = false}/> }
  if offer.offered is some(sent) {
    <Offer key={sent.name} sent={sent} on.open_shelf={open_shelf()}/>
  }
  if @shelf_opening is some(opening) {
    <Cabinet key={opening} on.close={@shelf_opening = none}/>
  }
  <dialog.ConfirmDialog/>
}
