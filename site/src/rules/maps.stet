// The sketch of each house, as its family drew it.
import ./draft { Draft, bare, fitted }

pub const cottage = Draft {
  map: """
    PPPKKK..
    PPPKKK..
    HHHHHHDD
    HHHHHHDD
    BBBNNNDD
    BBBNNN..
    """,
  legend: [
    fitted('P', "Parlor", :wardrobe, :west),
    fitted('K', "Kitchen", :chimney, :east),
    bare('H', "Hall"),
    bare('D', "Dairy"),
    fitted('B', "Bedroom", :wardrobe, :south),
    fitted('N', "Nursery", :wardrobe, :east),
  ],
  doorways: "PK BN HD PH KHN",
}

pub const farm = Draft {
  map: """
    ..DDKKKSS
    ..DDKKKSS
    PPPHHHHSS
    PPPHHHHSS
    AABBBNN..
    AABBBNN..
    """,
  legend: [
    fitted('D', "Dairy", :wardrobe, :east),
    fitted('K', "Kitchen", :chimney, :north),
    fitted('S', "Scullery", :wardrobe, :south),
    bare('P', "Parlor"),
    bare('H', "Hall"),
    fitted('A', "Apple Store", :wardrobe, :west),
    fitted('B', "Bedroom", :cupboard, :south),
    fitted('N', "Nursery", :wardrobe, :north),
  ],
  doorways: "KS PH ABN DH KH PA",
}

pub const rectory = Draft {
  map: """
    LLLSSDDD..
    LLLSSDDD..
    LLLHHHHHKK
    VVVHHHHHKK
    VVVBBBNNKK
    VVVBBBNNPP
    .....CCCPP
    .....CCCPP
    """,
  legend: [
    fitted('L', "Library", :wardrobe, :north),
    fitted('S', "Study", :wardrobe, :east),
    fitted('D', "Dining Room", :chimney, :east),
    bare('H', "Hall"),
    fitted('K', "Kitchen", :wardrobe, :south),
    fitted('V', "Parlor", :chimney, :west),
    fitted('B', "Bedroom", :wardrobe, :south),
    fitted('N', "Nursery", :wardrobe, :east),
    bare('C', "Laundry"),
    fitted('P', "Pantry", :cupboard, :east),
  ],
  doorways: "LS LHK VBN LV SHB DHNC CP",
}

pub const inn = Draft {
  map: """
    TTTSSKKK..
    TTTSSKKK..
    PPP~~~CCBB
    PPP~~~CCBB
    RRGGGGGGBB
    RRGGGGGGAA
    RRMMMOOOAA
    ..MMMOOOAA
    """,
  legend: [
    fitted('T', "Taproom", :wardrobe, :west),
    bare('S', "Snug"),
    fitted('K', "Kitchen", :chimney, :east),
    fitted('P', "Parlor", :wardrobe, :south),
    bare('C', "Buttery"),
    fitted('B', "Brewhouse", :wardrobe, :north),
    fitted('R', "Tack Room", :chimney, :south),
    bare('G', "Gallery"),
    fitted('M', "Best Bedroom", :wardrobe, :east),
    fitted('O', "Back Bedroom", :wardrobe, :south),
    fitted('A', "Linen Room", :cupboard, :east),
  ],
  doorways: "TSK TP KCGO RGB GM BA OA",
}

pub const villa = Draft {
  map: """
    ...CCCMM...
    ...CCCMM...
    DDDHHLLLSSS
    DDDHHLLLSSS
    KKKHHGGGGBB
    KKKHHGGGGBB
    WWPPPPNNN..
    WWPPPPNNN..
    """,
  legend: [
    fitted('C', "Chart Room", :wardrobe, :east),
    fitted('M', "Lookout", :chimney, :north),
    fitted('D', "Dining Room", :wardrobe, :north),
    bare('H', "Hall"),
    fitted('L', "Library", :wardrobe, :south),
    fitted('S', "Study", :wardrobe, :east),
    fitted('K', "Kitchen", :chimney, :west),
    bare('G', "Gallery"),
    fitted('B', "Bedroom", :wardrobe, :south),
    bare('W', "Scullery"),
    fitted('P', "Parlor", :cupboard, :south),
    fitted('N', "Nursery", :wardrobe, :east),
  ],
  doorways: "DHLS KHGB WPN CHP DKW SB GN ML",
}

pub const grange = Draft {
  map: """
    AAABBBCCDD..
    AAABBBCCDD..
    EEFFFFGGDD..
    EEFFFFGGHHHH
    EEIIJJGGHHHH
    KKIIJJLLLLMM
    KKIIJJLLLLMM
    """,
  legend: [
    fitted('A', "Chapel", :wardrobe, :west),
    fitted('B', "Vestry", :cupboard, :north),
    fitted('C', "Solar", :wardrobe, :east),
    fitted('D', "Dorter", :wardrobe, :north),
    bare('E', "Porch"),
    fitted('F', "Great Hall", :wardrobe, :north),
    bare('G', "Cloister"),
    fitted('H', "Refectory", :chimney, :east),
    bare('I', "Buttery"),
    fitted('J', "Still Room", :wardrobe, :east),
    fitted('K', "Almonry", :wardrobe, :south),
    fitted('L', "Kitchen", :chimney, :south),
    fitted('M', "Larder", :wardrobe, :west),
  ],
  doorways: "ABC EFGH KIJ AEK CGL FI DH HM",
}

pub const hall = Draft {
  map: """
    AAA......BBB
    AAA......BBB
    CCCDDEEFFGGG
    CCCDDEEFFGGG
    HHIIIIIIIIJJ
    HHIIIIIIIIJJ
    ..KKKLLMMM..
    ..KKKLLMMM..
    """,
  legend: [
    fitted('A', "West Tower", :wardrobe, :east),
    fitted('B', "East Tower", :wardrobe, :west),
    fitted('C', "Library", :wardrobe, :west),
    bare('D', "Study"),
    fitted('E', "Boudoir", :wardrobe, :north),
    fitted('F', "Card Room", :chimney, :north),
    fitted('G', "Ballroom", :cupboard, :south),
    fitted('H', "Gun Room", :chimney, :west),
    bare('I', "Long Gallery"),
    fitted('J', "Nursery", :wardrobe, :east),
    fitted('K', "Red Room", :wardrobe, :west),
    fitted('L', "Lobby", :wardrobe, :south),
    fitted('M', "Blue Room", :wardrobe, :south),
  ],
  doorways: "ACH BG CDEFG HIJ KLM DIK EIL FIM",
}

pub const manor = Draft {
  map: """
    ..AAABBCCCDD
    ..AAABBCCCDD
    EEEFFFFGGGDD
    EEEFFFFGGGHH
    IIJJ~~~KKKHH
    IIJJ~~~KKKHH
    IILLLLLLMMMM
    NNLLLLLLMMMM
    NNOOOPPP....
    NNOOOPPP....
    """,
  legend: [
    fitted('A', "Library", :wardrobe, :north),
    fitted('B', "Study", :chimney, :north),
    fitted('C', "Music Room", :wardrobe, :east),
    fitted('D', "Chapel", :chimney, :east),
    fitted('E', "Nursery", :wardrobe, :south),
    bare('F', "Gallery"),
    bare('G', "Saloon"),
    fitted('H', "Boudoir", :wardrobe, :south),
    bare('I', "Kitchen"),
    fitted('J', "Pantry", :cupboard, :east),
    fitted('K', "Blue Room", :wardrobe, :west),
    bare('L', "Great Hall"),
    fitted('M', "Dining Room", :wardrobe, :east),
    fitted('N', "Scullery", :wardrobe, :south),
    fitted('O', "Armory", :wardrobe, :east),
    fitted('P', "Porch", :cupboard, :south),
  ],
  doorways: "ABC EFGH IJ KH ILM NO AFJLO BF CGKM DH IN LP",
}
