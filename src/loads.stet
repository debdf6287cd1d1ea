// The load: each log that either party lists, with both parties' figures for it.
import csv
import ./log_ids { are_distinct, as_seen, is_same_id }
import ./log_input { LogList }
import ./scaling { Log }
import ./tables { Problem }

part lemmas/loads

pub type Party = seller | buyer

// What each party's list says about one log.
pub data Entries { seller: Log?, buyer: Log? } where seller is not none or buyer is not none

pub fn Entries.listed_by(self, party: Party) -> Log? {
  match party {
    :seller => @seller
    :buyer => @buyer
  }
}

// One party's logs, in the load's order.
pub fn list_of(party: Party, logs: [Entries]) -> List<Log> {
  logs.filter_map(log => log.listed_by(party))
}

pub spec fn all_agree(logs: [Entries]) -> Bool { logs.all(log => log.seller == log.buyer) }

// Each log's id is at the log's position.
pub type Load {
  pub readonly ids: List<Text>,
  pub readonly logs: List<Entries>,
  pub readonly has_two_lists: Bool,
  pub readonly separator: csv.Separator,
} where ids.size == logs.size
  claim @has_two_lists or all_agree(@logs)

// Without a list from the seller, both parties go by the buyer's.
pub fn of_one_list(take list: LogList) -> Load {
  claim result.is_just(old list)
  claim every party: Party { list_of(party, result.logs) == old list.logs }

  logs = list.logs.map(log => Entries { seller: log, buyer: log })
  Load { ids: list.ids, logs, has_two_lists: false, separator: list.separator }
}

pub spec fn Load.is_just(self, list: LogList) -> Bool {
  not @has_two_lists
    and @separator == list.separator
    and @ids == list.ids
    and every at, log in @logs { log.seller == list.logs[at] and log.buyer == list.logs[at] }
}

// The buyer's logs in their order, then those that only the seller lists, in theirs.
pub fn matched(buyer: LogList, seller: LogList) -> Load {
  proved require are_distinct(buyer.ids) and are_distinct(seller.ids)
  claim succeeds == seller.ids.any(id => has_id(buyer, id))
  claim if succeeds { result.is_match_of(buyer, seller) }

  // No log of either list is lost, or counted twice.
  claim if succeeds { list_of(:buyer, result.logs) == buyer.logs }
  claim if succeeds { is_permutation(list_of(:seller, result.logs), seller.logs) }

  positions = positions_of(buyer.ids)
  var ids = buyer.ids, logs = buyer.logs.map(log => Entries { seller: none, buyer: log })
  for at, log in seller.logs {
    invariant logs.size == ids.size and buyer.ids.size <= ids.size <= buyer.ids.size + at
    invariant ids == buyer.ids + seller.ids[..at].filter(id => not has_id(buyer, id))
    invariant (ids.size < buyer.ids.size + at) == any i in 0..at { has_id(buyer, seller.ids[i]) }
    invariant every i in 0..buyer.ids.size {
      ids[i] == buyer.ids[i] and logs[i].buyer == buyer.logs[i]
    }

    invariant every i in buyer.ids.size..ids.size {
      logs[i].buyer is none and not has_id(buyer, ids[i])
    }

    invariant every i, entries in logs { is_entry_so_far(entries.seller, seller, at, ids[i]) }
    invariant logs.filter_map(entries => entries.listed_by(:buyer)) == buyer.logs
    invariant is_permutation(
      logs.filter_map(entries => entries.listed_by(:seller)),
      seller.logs[..at],
    )

    prove seller.logs[..at + 1] == seller.logs[..at] + [log]
    prove positions.has(as_seen(seller.ids[at])) == has_id(buyer, seller.ids[at])
    if positions.get(as_seen(seller.ids[at])) is some(position) {
      // The seller's ids are distinct, so this never replaces an entry.
      prove is_same_id(ids[position], seller.ids[at])
      prove logs[position].seller is none
      proof filling_a_gap_adds_one_log(logs, position, log)
      logs[position].seller = log
    } else {
      ids.push(seller.ids[at])
      logs.push(Entries { seller: log, buyer: none })
    }
  }

  if logs.size == buyer.logs.size + seller.logs.size {
    fail Problem { message: "this list and the buyer's have no id in common" }
  }

  Load { ids, logs, has_two_lists: true, separator: buyer.separator }
}

// Where each id is, by how a reader sees it.
fn positions_of(ids: [Text]) -> Map<Text, Size> {
  claim every id in ids { result.has(as_seen(id)) }
  claim every seen, at in result { at < ids.size and as_seen(ids[at]) == seen }

  var positions = Map<Text, Size>()
  for at, id in ids { positions[as_seen(id)] = at }
  positions
}

spec fn has_id(list: LogList, id: Str) -> Bool { list.ids.any(own => is_same_id(own, id)) }

// Whether this is the list's log with that id, or none if it has no such log.
spec fn is_entry(entry: Log?, list: LogList, id: Str) -> Bool {
  log = entry else return not has_id(list, id)
  any at, own in list.ids { is_same_id(own, id) and list.logs[at] == log }
}

pub spec fn Load.is_match_of(self, buyer: LogList, seller: LogList) -> Bool {
  opaque
  @has_two_lists
    and @separator == buyer.separator
    and @ids == buyer.ids + seller.ids.filter(id => not has_id(buyer, id))
    and every at, log in @logs {
      is_entry(log.buyer, buyer, @ids[at]) and is_entry(log.seller, seller, @ids[at])
    }
}
