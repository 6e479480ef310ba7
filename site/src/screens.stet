// The page's screens, in the order that a teacher works through them.
import icons
import router

pub table Screen | title: Str  | icon: icons.Drawing {
  answers        | "Answers"   | icons.keyboard
  questions      | "Questions" | icons.tags
  staircase      | "Staircase" | icons.chart_no_axes_column_decreasing
  groups         | "Groups"    | icons.users
  notes          | "Notes"     | icons.mail
  progress       | "Progress"  | icons.trending_up
}

// The screen is in the query, so that any host can serve the page, and Back still works.
pub live current = Screen.from_name(router.query("show") else "") else Screen.staircase

pub fn address_of(screen: Screen) -> Href { "?show={screen.name}" }
