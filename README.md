# factory_marks
Records a raw flash chip's factory bad-block marks before the first erase destroys them, and refuses
erases without that record.
