// The list of customers, beside the prices of the one who's open.
import icons { Icon }
import router
import text_search
import ../rules/catalog { Customer, CustomerId, Group }
import ../store
import ./agreement_editor
import ./customer_editors { CustomerEditor, GroupEditor }
import ./layout { Layout }
import ./price_table { PriceTable }
import ./words { by_name, group_name }

live customers = by_name(store.book.customers, one => one.name)

// The first screen stays with a customer who's edited, even if another name then comes first.
var last_edited: CustomerId? = none

live home_customer: Customer? =
  @customers.first_where(one => @last_edited == one.id) else @customers.first()

view Directory(children: view()) in Layout {
  var search = ""
  live matches = @customers.filter(one => text_search.contains(one.name, @search))
  live chosen = router.segments().get(1)?.to_int().map(id => CustomerId(id))
  live open = if @chosen is none { @home_customer?.id } else { @chosen }

  if store.is_first_visit {
    <p class="banner welcome">
      "This is a made-up wholesaler's book. Open a price, "
      <a href="/increase">"preview an increase"</a>
      " or " <a href="/views">"see what's gone wrong"</a> ". Start your own from the ••• menu."
    </p>
  }
  <div class="with-sidebar" class.has-open={@chosen is not none}>
    <aside aria-label="Customers">
      <div class="row">
        <input
          type="search"
          aria-label="Find a customer"
          placeholder="Find a customer"
          value={edit @search}
        />
      </div>
      <AddButtons/>
      for group in by_name(store.book.groups, one => one.name) {
        members = @matches.filter(one => one.group == group.id)
        if @search.is_blank() or not members.is_empty() {
          <Members group={group} members={members} open={@open}/>
        }
      }
      loners = @matches.filter(one => one.group is none)
      if not loners.is_empty() { <Members group={none} members={loners} open={@open}/> }
      if @matches.is_empty() and not @search.is_blank() {
        <p class="muted">"Nobody has that name."</p>
      }
    </aside>
    <article>children()</article>
  </div>
}

view AddButtons() {
  var is_adding_customer = false
  var is_adding_group = false

  <div class="row">
    <button class="small" on.click={@is_adding_customer = true}>"New customer"</button>
    <button class="small ghost" on.click={@is_adding_group = true}>"New group"</button>
  </div>
  if @is_adding_customer {
    <CustomerEditor key="new" customer={none} on.close={@is_adding_customer = false}/>
  }
  if @is_adding_group {
    <GroupEditor key="new" group={none} on.close={@is_adding_group = false}/>
  }
}

view Members(group: Group?, members: List<Customer>, open: CustomerId?) {
  var is_editing = false

  <section>
    <h2>
      {group?.name else "No group"}
      if group is some(named) {
        <button
          class="ghost icon small muted"
          aria-label="Edit {named.name}"
          on.click={@is_editing = true}
        >
          <Icon name={icons.pencil}/>
        </button>
      }
    </h2>
    for one in members {
      <a href="/customers/{Int(one.id)}" aria-current={if open == one.id { "page" }}>
        {one.name}
      </a>
    }
    if members.is_empty() { <small>"No customers"</small> }
  </section>
  if @is_editing {
    <GroupEditor key={group?.id} group={group} on.close={@is_editing = false}/>
  }
}

view Home() at "/" in Directory {
  <title>"Pricebook"</title>
  if @home_customer is some(customer) {
    <Account key={customer.id} customer={customer}/>
  } else {
    <div class="empty">
      <h1>"No customers yet"</h1>
      <p>"Add one, and some products, to see what they pay and why."</p>
    </div>
  }
}

view CustomerScreen(id: Int) at "/customers/{id}" in Directory {
  live found: Customer? = store.book.customer(CustomerId(id))

  <title>"{@found?.name else "Not found"} · Pricebook"</title>
  if @found is some(customer) {
    <Account key={customer.id} customer={customer}/>
  } else {
    <div class="empty"><h1>"That customer isn't in the book."</h1></div>
  }
}

view Account(customer: Customer) {
  var is_editing = false

  <a class="narrow-only" href="/">"← All customers"</a>
  <header class="heading">
    <hgroup>
      <h1>{customer.name}</h1>
      <p>
        "{group_name(store.book, customer.group)} · Pick any product to see why it costs what it does."
      </p>
    </hgroup>
    <button class="ghost" on.click={(@is_editing, @last_edited) = (true, customer.id)}>
      "Edit customer"
    </button>
    <button class="primary" on.click={agreement_editor.start(:customer(customer.id))}>
      "New agreement"
    </button>
  </header>
  <PriceTable customer={customer}/>
  if @is_editing {
    <CustomerEditor customer={customer} on.close={@is_editing = false}/>
  }
}
