// A printer that joins ordinary strings, for the tests to compare with.

import ../../machine/ssa { Function, Value }

pub fn plain_text(function: Function) -> Text {
  var parameters = List<Text>(), body = ""
  for at, instruction in function.code {
    value = Value(at)
    match instruction {
      :parameter => parameters.push(function.value_name(value))
      :constant(_) => {}
      :label(_) => body.add("\n{statement(function, value)}")
      _ if instruction.has_result() =>
        body.add("\n  {function.value_name(value)} = {statement(function, value)}")
      else => body.add("\n  {statement(function, value)}")
    }
  }

  "function({parameters.join(", ")}){body}"
}

fn statement(f: Function, value: Value) -> Text {
  match f.code[Int(value)] {
    :parameter | :constant(_) => panic("a preset value has no line of its own")
    :move(a) => "move {operand(f, a)}"
    :binary(operator, width, a, b) =>
      "{operator.mnemonic}.{width.bits} {operand(f, a)}, {operand(f, b)}"
    :extract(field, a) => {
      mnemonic = if field.is_signed() { "sextract.{field.extent}" } else { "uextract" }
      "{mnemonic} {operand(f, a)}, {field.offset}, {field.length}"
    }
    :select(condition, a, b) => "select {operand(f, condition)}, {operand(f, a)}, {operand(f, b)}"
    :load(width, address) => "load.{width.bits} {operand(f, address)}"
    :phi(phi) => {
      inputs = f.inputs(phi).map(input => " {f.block_name(input.from)}: {operand(f, input.value)}")
      "phi{inputs.join(",")}"
    }
    :store(width, address, a) => "store.{width.bits} {operand(f, address)}, {operand(f, a)}"
    :label(block) => "{f.block_name(block)}:"
    :jump(target) => "jump {f.block_name(target)}"
    :branch(condition, yes, no) =>
      "branch {operand(f, condition)}, {f.block_name(yes)}, {f.block_name(no)}"
    :ret(a) => "return {operand(f, a)}"
  }
}

fn operand(function: Function, value: Value) -> Text {
  match function.code[Int(value)] {
    :constant(number) => if number < 100 { "{number}" } else { "0x{number.hex(1)}" }
    else => function.value_name(value)
  }
}
