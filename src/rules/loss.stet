// Which losses are too large to pass without explanation.
import json { Json }
import sql { Row }
import ./units { Liters, Percent }

pub type Stage = transfer | packaging | write_off
pub Stage is Json
pub Stage is Row

// Each is a percentage of the beer that one piece of work drew from its tank.
pub data Allowances { transfer_allowance: Percent, packaging_allowance: Percent }
pub Allowances is Json
pub Allowances is Row

pub data Loss {
  stage: Stage,
  handled: Liters,
  lost: Liters,
  allowance: Percent,
  is_excessive: Bool,
}

pub Loss is Json
pub Loss is Row

pub fn Allowances.judge(self, stage: Stage, handled: Liters, lost: Liters) -> Loss {
  claim result.lost == lost and result.handled == handled and result.stage == stage
  claim result.is_excessive == match stage {
    :transfer => lost.units * 10_000 > handled.units * @transfer_allowance.units
    :packaging => lost.units * 10_000 > handled.units * @packaging_allowance.units
    :write_off => lost > 0
  }

  // The allowance that's shown is the one that it was judged by.
  claim result.is_excessive == (lost.units * 10_000 > handled.units * result.allowance.units)

  allowance: Percent = match stage {
    :transfer => @transfer_allowance
    :packaging => @packaging_allowance
    :write_off => 0
  }

  allowed = (handled * allowance.units).div(10_000, :down)
  Loss { stage, handled, lost, allowance, is_excessive: lost > allowed }
}
