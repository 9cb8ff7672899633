A sample file.
