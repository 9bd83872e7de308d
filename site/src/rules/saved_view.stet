// A saved view is one of the checks, with a search, filters and an order of its own.

pub table Check | label: Str                     | summary: Str {
  idle          | "Deals that never apply"       | "These haven't ended, but no order from this day on would get their price."
  cliffs        | "Larger orders that cost less" | "Here, adding one unit lowers the bill for the whole order."
  thin          | "Thin margins"                 | "These prices leave less than your margin floor after the cost."
  overpaying    | "Deals that backfire"          | "These customers would pay less without the agreement that sets their price."
  ending        | "Promises ending soon"         | "These promises end within 60 days, and another price takes over."
}

pub data SavedView { key name: Text, show: Check, search: Text, filter: Text, sort: Text }
