// How a loss is made good.
import sql { Row }
import ./losses { Loss }

// `complaint` is none if the loss was found when the order was settled.
pub data MadeGood { loss: Loss, complaint: Int? = none }
pub MadeGood is Row
