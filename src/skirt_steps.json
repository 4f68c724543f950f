[
  {"name": "ease", "action": {"is": "value", "formula": "1"}},
  {"name": "flare", "action": {"is": "value", "formula": "3"}},
  {"name": "dart", "action": {"is": "value", "formula": "max(hip - waist, 4) / 8"}},
  {"name": "A", "action": {"is": "offset", "across": "0", "down": "0"}},
  {"name": "B", "action": {"is": "offset", "from": "A", "across": "0", "down": "hip_depth"}},
  {"name": "C", "action": {"is": "offset", "from": "A", "across": "0", "down": "skirt_length"}},
  {"name": "D", "action": {"is": "offset", "from": "B", "across": "hip / 4 + ease", "down": "0"}},
  {"name": "E", "action": {"is": "offset", "from": "C", "across": "dist(B, D) + flare", "down": "0"}},
  {"name": "F", "action": {"is": "offset", "from": "A", "across": "waist / 4 + ease + dart", "down": "-1"}},
  {"name": "G", "action": {"is": "offset", "from": "A", "across": "across(A, F) / 2", "down": "0"}},
  {"name": "H", "action": {"is": "offset", "from": "D", "across": "0", "down": "-hip_depth / 2"}},
  {"name": "I", "action": {"is": "offset", "from": "G", "across": "0.5", "down": "10"}},
  {"name": "AF", "action": {"is": "edge", "from": "A", "to": "F", "course": {"guided": ["G"]}}},
  {"name": "FD", "action": {"is": "edge", "from": "F", "to": "D", "course": {"guided": ["H"]}}},
  {"name": "DE", "action": {"is": "edge", "from": "D", "to": "E"}},
  {"name": "EC", "action": {"is": "edge", "from": "E", "to": "C"}},
  {"name": "CA", "action": {"is": "edge", "from": "C", "to": "A"}},
  {"name": "front dart", "action": {"is": "dart", "edge": "AF", "tip": "I", "intake": "dart - 0.5"}},
  {"name": "Front", "action": {"is": "piece", "sides": [
    {"corner": "A", "edge": "AF", "allowance": {"width": "1"}},
    {"corner": "F", "edge": "FD", "allowance": {"width": "1.5"}},
    {"corner": "D", "edge": "DE", "allowance": {"width": "1.5"}},
    {"corner": "E", "edge": "EC", "allowance": {"width": "3"}},
    {"corner": "C", "edge": "CA", "allowance": "fold"}
  ], "grain": {"from": "B", "to": "C"}, "count": 1}},
  {"name": "J", "action": {"is": "offset", "from": "A", "across": "2 * dist(C, E) + 10", "down": "0"}},
  {"name": "K", "action": {"is": "offset", "from": "J", "across": "0", "down": "skirt_length"}},
  {"name": "L", "action": {"is": "offset", "from": "J", "across": "-dist(B, D)", "down": "hip_depth"}},
  {"name": "M", "action": {"is": "offset", "from": "K", "across": "-dist(C, E)", "down": "0"}},
  {"name": "N", "action": {"is": "offset", "from": "J", "across": "-across(A, F)", "down": "-1"}},
  {"name": "O", "action": {"is": "offset", "from": "J", "across": "across(J, N) / 2", "down": "0"}},
  {"name": "P", "action": {"is": "offset", "from": "L", "across": "0", "down": "-hip_depth / 2"}},
  {"name": "Q", "action": {"is": "offset", "from": "O", "across": "-0.5", "down": "14"}},
  {"name": "JN", "action": {"is": "edge", "from": "J", "to": "N", "course": {"guided": ["O"]}}},
  {"name": "NL", "action": {"is": "edge", "from": "N", "to": "L", "course": {"guided": ["P"]}}},
  {"name": "LM", "action": {"is": "edge", "from": "L", "to": "M"}},
  {"name": "MK", "action": {"is": "edge", "from": "M", "to": "K"}},
  {"name": "KJ", "action": {"is": "edge", "from": "K", "to": "J"}},
  {"name": "back dart", "action": {"is": "dart", "edge": "JN", "tip": "Q", "intake": "dart + 0.5"}},
  {"name": "Back", "action": {"is": "piece", "sides": [
    {"corner": "J", "edge": "JN", "allowance": {"width": "1"}},
    {"corner": "N", "edge": "NL", "allowance": {"width": "1.5"}},
    {"corner": "L", "edge": "LM", "allowance": {"width": "1.5"}},
    {"corner": "M", "edge": "MK", "allowance": {"width": "3"}},
    {"corner": "K", "edge": "KJ", "allowance": {"width": "2"}}
  ], "grain": {"from": "J", "to": "K"}, "count": 2}},
  {"name": "R", "action": {"is": "offset", "from": "A", "across": "0", "down": "-10"}},
  {"name": "S", "action": {"is": "offset", "from": "R", "across": "waist / 2 + ease", "down": "0"}},
  {"name": "T", "action": {"is": "offset", "from": "S", "across": "0", "down": "-7"}},
  {"name": "U", "action": {"is": "offset", "from": "R", "across": "0", "down": "-7"}},
  {"name": "RS", "action": {"is": "edge", "from": "R", "to": "S"}},
  {"name": "ST", "action": {"is": "edge", "from": "S", "to": "T"}},
  {"name": "TU", "action": {"is": "edge", "from": "T", "to": "U"}},
  {"name": "UR", "action": {"is": "edge", "from": "U", "to": "R"}},
  {"name": "Band", "action": {"is": "piece", "sides": [
    {"corner": "R", "edge": "RS", "allowance": {"width": "1"}},
    {"corner": "S", "edge": "ST", "allowance": {"width": "2"}},
    {"corner": "T", "edge": "TU", "allowance": {"width": "1"}},
    {"corner": "U", "edge": "UR", "allowance": "fold"}
  ], "grain": {"from": "U", "to": "T"}, "count": 1}},
  {"name": "Hip", "action": {"is": "seam", "first": ["FD"], "second": ["NL"], "ease": "0",
    "direction": {"first": ["F"], "second": ["N"]}}},
  {"name": "Side", "action": {"is": "seam", "first": ["DE"], "second": ["LM"], "ease": "0",
    "direction": {"first": ["D"], "second": ["L"]}}},
  {"name": "Waist", "action": {"is": "seam", "first": ["AF", "JN"], "second": ["RS"], "ease": "ease",
    "direction": {"first": ["A", "N"], "second": ["R"]}}},
  {"name": "hip notch", "action": {"is": "notch", "seam": "Hip", "distance": "FD / 2"}},
  {"name": "side notch", "action": {"is": "notch", "seam": "Side", "distance": "DE / 3"}},
  {"name": "waist notch", "action": {"is": "notch", "seam": "Waist", "distance": "sewn(AF)", "ease": "ease / 2"}}
]
