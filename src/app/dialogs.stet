// What's in Menu's dialogs, and what confirming each does to the book.
part of app

pub type Dialog = dish(DishForm) | capacity(Text) | limit(Text) | removal

// The text in the dialog for a dish. `index` is none for a new one.
pub data DishForm {
  index: Size? = none,
  name: Text = "",
  cost: Text = "",
  price: Text = "",
  batch: Text = "",
}

fn form_for(index: Size, recipe: Recipe) -> DishForm {
  DishForm {
    index,
    name: recipe.name,
    cost: recipe.cost.text(),
    price: recipe.price.text(),
    batch: "{recipe.batch}",
  }
}

fn DishForm.parse(self) -> Recipe {
  Recipe {
    name: parse_name(@name),
    cost: parse_price(@cost),
    price: parse_price(@price),
    batch: parse_batch(@batch),
  }
}

// Each dish is still in its place, with its entries and its typed quantities.
spec fn keeps_every_figure(before: Book, after: Book) -> Bool {
  after.dishes.size >= before.dishes.size and every at, dish in before.dishes {
    after.dishes[at].entries == dish.entries and after.dishes[at].wanted == dish.wanted
  }
}

fn App.confirm(edit self) {
  // **No figure is lost** to a dialog, but for those of the dish that she agreed to remove.
  claim @book.marks == old @book.marks
  claim if old @dialog is some(:removal) {
    @book.dishes == (old @book.dishes)[..old @row] + (old @book.dishes)[old @row + 1..]
  } else {
    keeps_every_figure(old @book.value, @book.value)
  }

  // A limit changes only in its own dish's dialog, and then to what she typed.
  claim if old @dialog is not some(:removal) {
    every at, dish in old @book.dishes {
      if succeeds and at == old @row and old @dialog is some(:limit(text)) {
        parse_limit(text) returns typed and @book.dishes[at].limit == typed
      } else {
        @book.dishes[at].limit == dish.limit
      }
    }
  }

  row = @row
  dialog = copy @dialog else return
  match dialog {
    :dish(form) => {
      recipe = form.parse()
      @change((edit book) => book.put_recipe(form.index, recipe))
      @row = form.index else (@book.dishes.size - 1)
    }
    :capacity(text) => {
      capacity = parse_portions(text)
      @change((edit book) => book.capacity = capacity)
    }
    :limit(text) => {
      limit = parse_limit(text)
      @change((edit book) => book.dishes[row].limit = limit)
    }
    :removal => {
      @change((edit book) => { _ = book.dishes.remove(row) })
      @row = max(row - 1, 0)
    }
  }

  @dialog = none
}
