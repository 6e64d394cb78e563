"""The code behind reader.py, which says what each module is for."""
