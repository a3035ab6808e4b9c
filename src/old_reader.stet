// The Python reader that this program replaces. old_reader.py answers the port.

pub data OldLine { name: Text, heading: Text, stations: List<Text> }

// All that a notice means on its own.
pub data Reading { line: Text, heading: Text, start: Moment, end: Moment, stops: List<Text> }

pub port OldReader {
  // Returns none for a notice that it refuses.
  read_each(codes: [Text], lines: [OldLine]) readonly -> List<Reading?>
    guarded claim result.size == codes.size
}
