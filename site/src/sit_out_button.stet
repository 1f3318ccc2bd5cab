// Sits a household out of the running puzzle, after asking.
import widgets/dialog
import ../../share/lights { House }
import ../../src/sitting_out

pub view SitOutButton(
  street_id: Text,
  puzzle_number: Int,
  house: House,
  name: Text,
  children: view(),
  ...button,
) {
  fn sit_out() {
    // Another puzzle may be dealt while the question is open.
    (number, asked_about) = (puzzle_number, house)
    detail = "Its switches will stay as they are for the rest of this puzzle, and the target will allow for that. This can't be undone."
    if await dialog.confirm(
      "Sit {name} out?",
      detail: detail,
      accept: "Yes, sit out",
      is_destructive: true,
    ) {
      await Server.sitting_out.sit_out(street_id, number, asked_about)
    }
  }

  <button on.click={await sit_out()} ...>children()</button>
}
