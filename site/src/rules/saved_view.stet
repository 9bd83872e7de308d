// A saved view is one of the checks, with a search, filters and an order of its own.

pub table Check | label: Str                     | summary: Str {
  idle          | "Deals that never apply"       | "These haven't ended, but no order from this day on would get their price."
  cliffs        | "Larger orders that cost less" | "Here, adding one unit lowers the bill for the whole order."
  thin          | "Thin margins"                 | "These prices leave less than your margin floor after the cost."
  overpaying    | "Deals that backfire"          | "These prices are higher than the list price, or than a deal that they outrank."
  ending        | "Promises ending soon"         | "These promises end within 60 days, and another price takes over."
}

pub data SavedView { key name: Text, show: Check, search: Text, filter: Text, sort: Text }
