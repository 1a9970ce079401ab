{
  "zarr_format": 3,
  "node_type": "array",
  "dimension_names": ["time", "height", "latitude", "longitude"],
  "shape": [30, 3, 9, 18],
  "data_type": "int16",
  "fill_value": -32768,
  "attributes": {"units": "K", "scale_factor": 0.003, "add_offset": 255.0, "_FillValue": -32768},
  "chunk_key_encoding": {"name": "default"},
  "chunk_grid": {"name": "regular", "configuration": {"chunk_shape": [7, 1, 12, 20]}},
  "codecs": [{
    "name": "sharding_indexed",
    "configuration": {
      "chunk_shape": [7, 1, 4, 5],
      "codecs": [{"name": "bytes", "configuration": {"endian": "little"}}],
      "index_codecs": [{"name": "bytes", "configuration": {"endian": "little"}}, {"name": "crc32c"}],
      "index_location": "end"
    }
  }]
}
