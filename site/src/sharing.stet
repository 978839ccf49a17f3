// The address holds the design, so a reload keeps it and a link shares it.
import browser
import router
import widgets/toasts
import ./design { Design, welcome }
import ./link
import ./studio

task keep_address {
  open_link()
  loop {
    await until (linked_design() else welcome) != studio.current
    update_address()

    // Browsers limit how often a page may change its address.
    await sleep(350ms)
  }
}

fn linked_design() -> Design? { link.read(try router.query("plait")) }

fn open_link() {
  if router.query("plait") is none { return }
  match linked_design() {
    some(design) => studio.open(design)
    none => toasts.show("That link is damaged, so here’s another plait.", kind: :warning)
  }
}

fn update_address() { router.replace("?plait={link.write(studio.current)}") }

pub action copy_link() {
  skip if running

  update_address()
  if await Clipboard.write(window.location.href) {
    toasts.show("The link to this plait is copied.", kind: :success)
  } else {
    toasts.show("This browser wouldn’t copy the link, but it’s in the address bar.", kind: :warning)
  }
}
