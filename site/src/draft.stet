// A stall that's being made.
import json { Json }
import ./design { Design, Orders, RowCount, most_rows }
import ./notation { read_stall }
import ./order { Order }
import ./pyramid { tomato_count }
import ./tomato { Kind }

// The crate has fruit for the tallest pyramid, so a row that's taken away comes back as it was.
pub data Draft { title: Text, row_count: RowCount, crate: List<Kind>, orders: Orders }
  where crate.size == tomato_count(most_rows)

Draft is Json

pub const starter = make_starter()

fn make_starter() -> Draft {
  rows = "5r/3g 7o/6o 2v 4g/4r 5g 1o 3r/2g 8o 6r 1v 7g/9r 3o 5g 2r 6o 4g/1g 7r 3v 8g 2o 5r 9o"
  stall = read_stall(rows, "7r 6o") else panic("the starter is written wrongly")
  design = Design.copy_of(stall) else panic("the starter breaks a limit")
  Draft { title: "", row_count: 4, crate: design.tomatoes, orders: design.orders }
}

pub fn Draft.design(self) -> Design {
  Design { row_count: @row_count, tomatoes: @crate[..tomato_count(@row_count)], orders: @orders }
}

pub type Change =
  | title(Text)
  | rows(RowCount)
  | tomato(index: Int, kind: Kind)
  | order(index: Int, order: Order)
  | add_order
  | remove_order(index: Int)
  | start_from(title: Text, design: Design)

pub fn Draft.apply(edit self, change: Change) {
  claim if change is :start_from(_, design) { @design() == design }

  match change {
    :title(title) => @title = title
    :rows(count) => @row_count = count
    :tomato(index, kind) => @crate[index] = kind
    :order(index, order) => @orders[index] = order
    :add_order => @orders.push(Order { weight: 5, ripeness: :red })
    :remove_order(index) => _ = @orders.remove(index)
    :start_from(title, design) => {
      crate = design.tomatoes + @crate[design.tomatoes.size..]
      self = Draft { title, row_count: design.row_count, crate, orders: design.orders }
    }
  }
}
