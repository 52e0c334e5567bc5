// The state of the interface, and what the hawker can do to it. There are no ports here.
import ./book { Book, Recipe, Refusal, parse_batch, parse_name, parse_portions, parse_price }

// The text in the dialog for a dish. `index` is none for a new one.
pub data DishForm {
  index: Size? = none,
  name: Text = "",
  cost: Text = "",
  price: Text = "",
  batch: Text = "",
}

pub type Dialog = dish(DishForm) | capacity(Text) | removal

pub type Action =
  | select(Size)
  | add_dish
  | edit_dish
  | remove_dish
  | edit_capacity
  | confirm
  | cancel

pub type App {
  // The state is copied at each key, so the book, which grows for years, is shared.
  pub readonly book: Frozen<Book>,
  // How many times the book has changed.
  pub readonly revision: Size = 0,
  // The selected dish, or 0 if there are none.
  pub readonly row: Size = 0,
  pub dialog: Dialog? = none,
  // Why the last action was refused.
  pub readonly warning: Text = "",
  // Why the book isn't saved, for as long as it isn't.
  pub save_problem: Text? = none,
}

pub fn App.new(take book: Book) -> App {
  dialog: Dialog? = if book.capacity == 0 { :capacity("") } else { none }
  App { book: Frozen.of(book), dialog }
}

pub fn App.act(edit self, action: Action) {
  @warning.clear()
  @apply(action) catch refusal { @warning.add(refusal.message) }
}

fn App.apply(edit self, action: Action) {
  has_dish = not @book.dishes.is_empty()
  match action {
    :select(row) => if row < @book.dishes.size { @row = row }
    :add_dish => @dialog = :dish(DishForm {})
    :edit_dish => if has_dish { @dialog = :dish(form_for(@row, @book.dishes[@row].recipe)) }
    :remove_dish => if has_dish { @dialog = :removal }
    :edit_capacity => @dialog = :capacity("")
    :confirm => @confirm()
    :cancel => @dialog = none
  }
}

// Every change to the book comes through here. One that's refused changes nothing.
fn App.change(edit self, update: fn(edit Book) fails Refusal) {
  var changed = copy @book.value
  update(edit changed)
  @book = Frozen.of(changed)
  @revision += 1
}

fn App.confirm(edit self) {
  row = @row
  dialog = copy @dialog else return
  match dialog {
    :dish(form) => {
      recipe = form.parse()
      @change((edit book) => book.put_recipe(form.index, recipe))
      @row = form.index else (@book.dishes.size - 1)
    }
    :capacity(text) => {
      capacity = parse_portions(text)
      @change((edit book) => book.capacity = capacity)
    }
    :removal => {
      @change((edit book) => { _ = book.dishes.remove(row) })
      @row = max(row - 1, 0)
    }
  }

  @dialog = none
}

fn form_for(index: Size, recipe: Recipe) -> DishForm {
  DishForm {
    index,
    name: recipe.name,
    cost: recipe.cost.text(),
    price: recipe.price.text(),
    batch: "{recipe.batch}",
  }
}

fn DishForm.parse(self) -> Recipe {
  Recipe {
    name: parse_name(@name),
    cost: parse_price(@cost),
    price: parse_price(@price),
    batch: parse_batch(@batch),
  }
}
