// A design as bytes, for its id and for links.
part of design

import codec
import time { Date }
import ../daily
import ../levels
import ../tomato { Ripeness }

// Games and scores are saved under this.
pub fn Design.id(self) -> Text { "made-{codec.hex(@bytes())}" }

// Ids and links are made of these bytes, so their layout must never change.
pub fn Design.bytes(self) -> List<u8> {
  var bytes: List<u8> = [u8(@row_count), u8(@orders.size)]
  bytes.append(@tomatoes.map(tomato => pack(tomato.weight, tomato.ripeness)))
  bytes.append(@orders.map(order => pack(order.weight, order.ripeness)))
  bytes
}

// Gives none if there are too few bytes or too many, or if they break a limit.
pub fn Design.read(bytes: [u8]) -> Design? {
  row_count = try RowCount.of(Int(try bytes.get(0)))
  order_count = Int(try bytes.get(1))
  orders_start = 2 + tomato_count(row_count)
  if bytes.size != orders_start + order_count { return none }
  (fruit, line) = (bytes[2..orders_start], bytes[orders_start..])
  if not fruit.all(byte => 1 <= weight_in(byte) <= 9) { return none }
  if not line.all(byte => weight_in(byte) >= 1) { return none }
  tomatoes = fruit.map(byte => Kind { weight: weight_in(byte), ripeness: ripeness_in(byte) })
  orders = line.map(byte => Order { weight: weight_in(byte), ripeness: ripeness_in(byte) })
  Design { row_count, tomatoes, orders: try Orders.of(orders) }
}

fn pack(weight: Int, ripeness: Ripeness) -> u8 { u8(weight * 4 + Int(ripeness)) }
fn weight_in(byte: u8) -> Int { Int(byte) / 4 }
fn ripeness_in(byte: u8) -> Ripeness { Ripeness.all[Int(byte) % 4] }

pub proof fn reads_back(design: Design) { claim Design.read(design.bytes()) == design }

// So two made stalls share a game and a score just when they have the same pyramid and orders.
pub proof fn only_twins_share_an_id(one: Design, other: Design) {
  claim (one.id() == other.id()) == (one == other)
}

// A made stall shares no game or score with a numbered or a daily one.
pub proof fn made_stalls_stand_apart(design: Design, date: Date) {
  claim design.id() != daily.id_for(date)
  claim every level in levels.all { design.id() != level.id }
}
