// A table's bands, as the replies show them.
import json { Json }
import ./grid { price_text, TickTable }

// Prices are sent as text, since many JSON readers round a long number.
pub data BandView { from: Text, to: Text?, tick: Text }
BandView is Json { writes_null = true }

pub fn band_views(table: TickTable) -> List<BandView> {
  table.bands.map(band => BandView {
    from: price_text(band.from),
    to: band.to.map(to => price_text(to)),
    tick: price_text(band.tick),
  })
}
