// The person's choices about how a chain is linked. They're kept out of the query, and applied to
// what the search has found, so they can't change what's offered.
import ./chain { Chain }
import ./link { Method }

pub data Linking { method: Method = :overlap }

pub fn relink(chain: Chain, linking: Linking) -> Chain {
  var linked = chain
  linked.link_by(linking.method)
  linked
}
