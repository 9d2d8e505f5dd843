// Turns Links into the tuples that a call takes and a test writes, and back.
import bipartite { Link }

pub fn tuples_of(links: [Link]) -> List<(Int, Int)> { links.map(link => (link.left, link.right)) }

pub fn links_of(tuples: [(Int, Int)]) -> List<Link> {
  tuples.map(((left, right)) => Link { left, right })
}
