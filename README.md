# What This Ground Can Grow

A farm planning service on Postgres, which carries crop and treatment histories through redrawn fields.
