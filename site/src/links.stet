// The links by which a handmade shelf is sent to a friend.
import browser
import router
import widgets/toasts
import ./game
import ./rules/handmade

// The clipboard. It's a port so that a test can refuse, as a browser may.
pub port Copier {
  write(text: Str) within forever -> copied | refused
}

pub data BrowserCopier {}

pub BrowserCopier is Copier {
  fn write(self, text: Str) -> Copier.write {
    if await Clipboard.write(text) { :copied } else { :refused }
  }
}

task follow_link {
  shelf_code = router.query("shelf") else return
  match handmade.check(shelf_code, router.query("name") else "") {
    :playable(level) => game.play_handmade(level)
    :flawed(flaw) => toasts.show(flaw.words, kind: :warning, duration: 10s)
  }

  router.replace(Href.on_this_site(path()) else "/")
}

pub fn link_to(shelf_code: Str, name: Str) -> Text {
  "{window.origin}{path()}?shelf={shelf_code}&name={handmade.name_from(name).percent_encode()}"
}

fn path() -> Text { router.url.cut('#').0.cut('?').0 }
