// The fields that more than one file of page tests fills in.
import test_tabs { css }

// The Desk, and an item's dialog.
pub const label_field = "What's on the label?"
pub const recipient_search = "Someone else"
pub const remember_box = "Remember this label"

// The pickup dialog.
pub const pickup_search = "Who's collecting"

// Someone's details.
pub const name_field = "Name"
pub const standing_field = "Who they are"
pub const plan_field = "Plan"
pub const shelf_field = css("dialog input[placeholder]")
pub const employer_field = "Company"
pub const email_field = "Email address, if they have one"
pub const leaving_field = "Last day, if they're leaving"

// The lists on someone's page.
pub const alias_field = "Another name"
pub const address_field = "Address"
pub const collector_search = "Someone in the register"
pub const visitor_field = "Or a new visitor's name"
pub const first_day_field = "First day"
pub const last_day_field = "Last day, if it ends"

// Shelves and Settings.
pub const view_name_field = "Name"
pub const house_address_field = "The building's address"
