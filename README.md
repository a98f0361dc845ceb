# hoeffding
A decision tree that learns from a stream of labeled examples, and sees each one only once.
