// A lot as a trainee sees it.
import ../../share/measures { Unit }
import ../../src/board { Line }
import ./lot_parts { LotName, ReadingFigure, StageBadge }

pub view RingsideRow(line: Line, unit: Unit) {
  <li tabindex="-1">
    <LotName listing={line.entry.listing}/>
    <StageBadge stage={line.entry.stage}/>
    <div class="lot-action">
      if line.entry.stage is :weighed(reading) { <ReadingFigure reading={reading} unit={unit}/> }
    </div>
  </li>
}
