// A link to one deal of one house. It holds nothing else, so it can tell nothing else.
import ./houses { House }

pub data Link { house: House, deal: u32 }

// `page` is the page's own address, with no query or fragment.
pub fn Link.address(self, page: Str) -> Text {
  claim result == page + "?house=" + @house.name + "&deal=" + "{@deal}"

  "{page}?house={@house.name}&deal={@deal}"
}

// Reads a link from the two parts of an address's query. Returns none if either is wrong.
pub fn Link.read(house: Str, deal: Str) -> Link? {
  claim every link: Link {
    (result == link) == (house == link.house.name and deal.parse_digits(10) == Int(link.deal))
  }

  Link { house: try House.from_name(house), deal: try u32.of(try deal.parse_digits(10)) }
}

// A link that has been written out reads back as the same house and deal.
pub proof fn reads_back(link: Link) { claim Link.read(link.house.name, "{link.deal}") == link }
