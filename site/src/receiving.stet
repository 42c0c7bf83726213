// Opening a pot's link.
import router
import ./links
import ./saving
import ./session
import ./words

// Why the last link was refused. That link stays in the address, so this outlasts a reload.
pub var refusal: Text? = none

task open_link {
  run while not saving.is_loading
  restart on router.fragment()

  if not links.is_link(router.fragment()) { return }
  sent = links.read(router.fragment()) else {
    @refusal = "That link can't be used. It may have been cut short or changed."
    return
  }

  if not saving.change_shelf(it => it.receive(sent)) {
    @refusal = "That link's pot wasn't added. {words.no_room}"
    return
  }

  session.open_own(sent.design.setup)
  forget_link()
}

pub fn dismiss_refusal() {
  if @refusal is not none { forget_link() }
}

// If it stayed in the address, a reload would open its pot again, even one that has been deleted.
fn forget_link() {
  @refusal = none
  router.replace("/")
}
