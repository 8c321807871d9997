// The linked series a period at a time, as both the table and the CSV list it.
import fields
import ./chain { Chain }
import ./periods { Period }
import ./seams { seams }
import ./series { Total }

pub data Row {
  period: Period,
  // It's none unless this is the first period after a seam.
  seam_letter: Text?,
  linked: F64,
  edition: Text,
  published: Total,
  scale: F64,
}

pub Row is fields.Fields

pub fn rows(chain: Chain) -> List<Row> {
  all_seams = seams(chain)
  chain.points().map(point => Row {
    period: point.period,
    seam_letter: all_seams.first_where(seam => seam.period == point.period)?.letter,
    linked: point.linked,
    edition: chain.pieces[point.piece].series.code,
    published: point.published,
    scale: chain.scale(point.piece),
  })
}
