// The links by which a handmade shelf is sent to a friend.
import router
import widgets/toasts
import ./game
import ./rules/handmade

task follow_link {
  shelf_code = router.query("shelf") else return
  match handmade.check(shelf_code, router.query("name") else "") {
    :playable(level) => game.play_handmade(level)
    :flawed(flaw) => toasts.show(flaw.words, kind: :warning, duration: 10s)
  }

  router.replace(Href.on_this_site(path()) else "/")
}

fn path() -> Text { router.url.cut('#').0.cut('?').0 }
