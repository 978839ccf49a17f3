// The address holds the design, so a reload keeps it and a link shares it.
import browser
import router
import widgets/toasts
import ./design { welcome }
import ./link
import ./studio

task open_link {
  code = router.query("plait") else return
  match link.read(code) {
    some(design) => studio.open(design)
    none => toasts.show("That link is damaged, so here’s another plait.", kind: :warning)
  }
}

// This waits for a pause, because browsers limit how often a page may change its address.
task keep_address {
  restart on studio.current

  await sleep(300ms)
  if studio.current != welcome or router.query("plait") is not none { update_address() }
}

fn update_address() { router.replace("?plait={link.write(studio.current)}") }

pub action copy_link() {
  skip if running

  update_address()
  if await Clipboard.write(window.location.href) {
    toasts.show("The link to this plait is copied.", kind: :success)
  } else {
    toasts.show("This browser wouldn’t copy the link, but it’s in the address bar.", kind: :warning)
  }
}
