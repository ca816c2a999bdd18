// Carries variable-length records in fixed-size frames. A large record can start in the room that
// earlier small ones left in frames that haven't been sent yet.

pub module

import ./fit
import ./layout
import ./packer
import ./receiver
import ./record

// A number from 0 to 65,535, such as a size or a delay. It isn't the repair span, `Layout.span`.
pub type Span = layout.Span
pub type Layout = layout.Layout
pub type BadLayout = layout.BadLayout

pub type Need = record.Need
pub type Section = record.Section
pub type Record = record.Record
pub type Sections = record.Sections

pub type Packer = packer.Packer
pub type Fitted = fit.Fitted
pub type Refused = packer.Refused

pub type Receiver = receiver.Receiver
pub type Receipt = receiver.Receipt
pub type FrameCount = receiver.FrameCount
pub type Outcome = receiver.Outcome
pub type BadFrame = receiver.BadFrame
