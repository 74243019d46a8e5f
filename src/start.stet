// Where there's no design yet, the water depth and then the anchor are asked for.
import ./design { Design }
import ./form { Form }
import ./parts { Length }

pub type Start { pub form: Form, water_depth: Length? = none }

pub fn Start.new() -> Start { Start { form: Form.for_new_water() } }

// Returns the design once both forms have been accepted. A form that can't be read stays open.
pub fn Start.submit_form(edit self) -> Design? {
  {
    if @water_depth is some(depth) { return Design(depth, @form.read_part(:anchor)) }
    @water_depth = @form.read_length(:water_depth)
    @form = Form.for_new_anchor()
  } catch invalid {
    @form.invalid = invalid
  }

  none
}
