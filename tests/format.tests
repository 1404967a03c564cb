// Version 1 wrote these bytes. Users have others like them, so don't update them to pass a test.
import codec
import interner { Base, Symbol }

// A table of "let" and "if", and then a merge of "area".
const saved_base: Text = "ff494e420184360379a0eaa03df682c60d241f82d02520841b779a60841b80b589a30350"
  + "1db5f674828e34822a3a886fab0901cfa102c60d241f82d02520841b51e180901be4634a"
  + "3f0263436c65744269664461726561e28f8fccc2a2999f"

// A layer that added "width", was loaded, and added the temporary "tmp1".
const saved_layer: Text = "ff494e4c0184460fc71a04a93df6a202c60d241f82d02520841b733983af1b8b13aaf504"
  + "82d02520841b47ac762e1bc31752f70542010082c60d241f82d02520841b779a60841b80"
  + "b589a3036245776964746844746d703141ae65f7493756e0"

fn from_hex(hex: Str) -> List<u8> { codec.from_hex(hex) else panic("the samples are hex") }
fn symbol(hex: Str) -> Symbol { Symbol.load(from_hex(hex)) }

test "version 1's bytes load, save back the same, and merge to the same symbols" {
  base = Base.load(from_hex(saved_base))
  layer = base.load_layer(from_hex(saved_layer))
  expect codec.hex(base.save()) == saved_base and codec.hex(layer.save()) == saved_layer

  width = symbol("00000003f5aa138b75255458")
  scratch = symbol("00000004f75217c356ab4aa3")
  expect base.text(symbol("000000013f4a63e40eb798e8")) == "if"
  expect layer.text(width) == "width" and layer.text(scratch) == "tmp1"

  translation = base.merge([layer]).translations[0]
  expect translation.translate(width) == symbol("00000003c5dd991016ae4bf7")
  expect translation.translate(scratch) is none
}
