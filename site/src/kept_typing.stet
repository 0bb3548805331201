// How typing outlasts a link, Back or a reload. Until a run is reported, that's its only copy.
//
// Stet's page does the keeping (`stet doc WEB.typing`). It puts typing back in its fields where
// that's safe, and otherwise quotes it in a notice. A form has to meet five conditions for that.
// The guide only partly states the last four, so src/report_screen.tests tries each.
//
// 1. Its key says which record it's for. Most forms that add one use `new_record`. A level's form
//    is keyed by its level, and Edit's by a revision, so typing for another is only quoted.
// 2. It comes back at the very address that it was left at. So Report's has one spelling, by
//    `go_to_report`, and leaves out the tab that's showing and the level that's open.
// 3. It's still drawn as its screen is left. So the form under Report's other tab is `Folded`.
// 4. The router removes it, since a var that does so is taken for a cancel. Map's open level is in
//    its address, but Report's isn't, so Report calls `quote_removed_forms`.
// 5. Its text isn't in a plain var, which is taken to be saved once another form has been sent. So
//    the rows that Report previews are in a Draft.
import router
import ../../share/measures { Pressure }

// The key of a form that's always for a record that doesn't exist yet. Without a key, its typing
// would only be put back if nothing else on the screen had changed, and it couldn't edit a Draft.
pub const new_record = 1

// Setting the screen's parameters would put them in the order that they were chosen in.
pub fn go_to_report(pressure: Pressure, turbine_id: Str) {
  router.replace("/report?pressure={pressure}&turbine={turbine_id}")
}

// Makes a form invisible and flat. With `hidden` or `display: none`, its typing would be dropped.
pub view Folded(is_folded: Bool, children: view()) {
  <div class.folded={is_folded}>children()</div>
}

// Call this just before changing a var that removes a form. It replaces the address with itself.
pub fn quote_removed_forms(present_path: Href) {
  router.replace(router.with_current_query(present_path))
}
