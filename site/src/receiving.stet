// Opening a pot's link.
import router
import ./links
import ./pots { Pot }
import ./recovery
import ./saving
import ./session
import ./shelf { most_pots }
import ./words

// Why the last link was refused. That link stays in the address, so this outlasts a reload.
pub var refusal: Text? = none

task open_link {
  run while not recovery.is_loading
  restart on router.fragment()

  if not links.is_link(router.fragment()) { return }
  sent = links.read(router.fragment()) else {
    @refusal = words.bad_link
    return
  }

  if not saving.request(:receive(sent)) {
    @refusal = words.no_room_for_link
    return
  }

  session.settle()
  forget_link()
  watch_for_room(sent)
}

// A tab that this one had yet to hear from may have taken the last place just before it. The link
// then goes back in the address, to be refused like any other.
action watch_for_room(sent: Pot) {
  restart if running

  await until saving.own.index_of(sent.design.setup) is none
  if saving.own.pots.size == most_pots { router.replace("/#{links.write(sent)}") }
}

pub fn dismiss_refusal() {
  if @refusal is not none { forget_link() }
}

// If it stayed in the address, a reload would open its pot again, even one that has been deleted.
fn forget_link() {
  @refusal = none
  router.replace("/")
}
